// The parts of an address, and a building as the directory lists it.
import json { Json }
import time

pub table Field | title: Str {
  building      | "building number"
  street        | "street"
  town          | "town"
  postcode      | "postal code"
}

// One value for each field, such as its text, its marks on a label, or a pattern to search by.
pub data Parts<T> { building: T, street: T, town: T, postcode: T }

pub fn Parts.get(self, field: Field) -> edit T {
  match field {
    :building => @building
    :street => @street
    :town => @town
    :postcode => @postcode
  }
}

pub type Address = Parts<Text>

// A building with no apartments takes mail at its door.
pub data Building is Json {
  number: Text,
  street: Text,
  town: Text,
  postcode: Text,
  apartments: List<Text> = [],
}

pub fn Building.address(self) -> Address {
  Parts { building: @number, street: @street, town: @town, postcode: @postcode }
}

// An address that a building has, or had until some date.
pub data Form { address: Address, until: time.Date? = none }
