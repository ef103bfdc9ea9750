// The four parts of an address.

pub table Field | title: Str {
  building      | "building number"
  street        | "street"
  town          | "town"
  postcode      | "postal code"
}

// One value for each field, such as its text, its marks on a label, or a pattern to search by.
pub data Parts<T> { building: T, street: T, town: T, postcode: T }

pub fn Parts.get(self, field: Field) -> edit T {
  match field {
    :building => @building
    :street => @street
    :town => @town
    :postcode => @postcode
  }
}

pub type Address = Parts<Text>
