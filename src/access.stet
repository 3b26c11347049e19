// Who may see and do what. So far, everyone who is signed in may see the fleet.
