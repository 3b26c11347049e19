// A loaner, as it's saved.
import time { Date }
import unicode
import server/store

// What's written on the key fob, such as L7.
pub type Tag = Text
  where not it.is_blank() and it.char_count() <= 12, "Enter a tag of up to 12 characters."

pub type Model = Text
  where not it.is_blank() and it.char_count() <= 60, "Describe the car in up to 60 characters."

pub type Plate = Text where it.char_count() <= 16, "Keep the plate to 16 characters."

pub data Details { tag: Tag, model: Model, plate: Plate = "" }

// Whether a car is out isn't saved here, but on the reservation that has it.
pub type Status = in_service | off_road(through: Date?) | retired

pub data Car { details: Details, status: Status = :in_service }

pub data CarIndexes { tag: store.Index<Text> }

pub CarIndexes is store.Indexes<Text, Car> {
  fn add_keys(edit self, _id: Text, car: Car) { @tag.add_unique(unicode.name_key(car.details.tag)) }
}
