// Sets a building beside the label: whether it could be the destination, and with how much doubt.
import ./address { Address, Building, Field, Form }
import ./divisions { Division, part_agrees }
import ./fit
import ./handwriting { Doubts }
import ./history { Register }
import ./label { Ink, Mark, capitals }

// A current address ranks ahead of a former one, but not by enough to settle anything.
const former_address_doubt = 1

pub type Apartment = not_needed | known(Text) | unknown

// `form` and `division` are the least doubtful way in which the label is this building's.
pub type Candidate {
  pub readonly building: Building,
  pub readonly form: Form,
  pub readonly division: Division,
  pub readonly doubt: Int,
  pub readonly apartment: Apartment,
}
  claim agrees(@division, @form.address, @building.apartments)
  claim if @apartment is :known(number) {
    @building.apartments.has(number) and was_read(@division.apartment, number)
  }

spec fn agrees(division: Division, written: Address, apartments: [Text]) -> Bool {
  division.agrees_with(written)
    and (division.apartment.is_empty()
      or any number in apartments { part_agrees(division.apartment, number) })
}

spec fn is_ruled_out(building: Building, forms: [Form], all_divisions: [Division]) -> Bool {
  every form in forms {
    every division in all_divisions { not agrees(division, form.address, building.apartments) }
  }
}

// The clerk read this number in full, and was sure of every character.
pub spec fn was_read(marks: [Mark], number: Str) -> Bool {
  marks.size > 0
    and marks.size == capitals(number).size
    and every at in 0..marks.size { marks[at].ink == :certain(capitals(number)[at]) }
}

// `forms` has every address that the building has had.
pub fn weigh(
  building: Building,
  forms: [Form],
  all_divisions: [Division],
  edit doubts: Doubts,
) -> Candidate? {
  // The certain characters match one of the building's addresses.
  claim if result is some(found) {
    found.building == building
      and forms.has(found.form)
      and all_divisions.has(found.division)
      and agrees(found.division, found.form.address, building.apartments)
  }

  // A building is only ruled out if they match none.
  claim if result is none { is_ruled_out(building, forms, all_divisions) }

  // An apartment number is never invented.
  claim if result is some(found) and found.apartment is :known(number) {
    building.apartments.has(number) and was_read(found.division.apartment, number)
  }

  // Nor is one given if the label also fits the building when it's divided with another, or none.
  claim if result is some(found) and found.apartment is :known(_) {
    every form in forms {
      every division in all_divisions {
        if agrees(division, form.address, building.apartments) {
          division.apartment == found.division.apartment
        }
      }
    }
  }

  claim if result is some(found) {
    (found.apartment is :not_needed) == building.apartments.is_empty()
  }

  ways = ways_to_fit(building, forms, all_divisions)
  (form, division) =
    try ways.min_by(((form, division)) => doubt(division, form, building.apartments, edit doubts))

  // If the same digits could as well be the building's number, they don't name an apartment.
  is_undisputed = ways.all(((_, other)) => other.apartment == division.apartment)
  apartment: Apartment = if building.apartments.is_empty() {
    :not_needed
  } else if is_undisputed
      and apartment_read(division.apartment, building.apartments) is some(number) {
    :known(number)
  } else {
    :unknown
  }

  Candidate {
    building,
    form,
    division,
    doubt: doubt(division, form, building.apartments, edit doubts),
    apartment,
  }
}

// Each way in which the label could be this building's.
pub fn ways_to_fit(
  building: Building,
  forms: [Form],
  all_divisions: [Division],
) -> List<(Form, Division)> {
  claim every way in result {
    forms.has(way.0)
      and all_divisions.has(way.1)
      and agrees(way.1, way.0.address, building.apartments)
  }

  claim every form in forms {
    every division in all_divisions {
      if agrees(division, form.address, building.apartments) { result.has((form, division)) }
    }
  }

  forms.flat_map(
    form => all_divisions
      .filter(division => is_possible(division, form.address, building.apartments))
      .map(division => (form, division))
  )
}

fn is_possible(division: Division, written: Address, apartments: [Text]) -> Bool {
  claim result == agrees(division, written, apartments)

  part_fits(division.fields.building, written.building)
    and part_fits(division.fields.postcode, written.postcode)
    and part_fits(division.fields.street, written.street)
    and part_fits(division.fields.town, written.town)
    and (division.apartment.is_empty()
      or apartments.any(number => part_fits(division.apartment, number)))
}

fn part_fits(marks: [Mark], text: Str) -> Bool {
  claim result == part_agrees(marks, text)

  marks.is_empty() or fit.fits(marks, capitals(text))
}

fn apartment_read(marks: [Mark], apartments: [Text]) -> Text? {
  claim if result is some(number) { apartments.has(number) and was_read(marks, number) }

  if marks.is_empty() { return none }
  inks = marks.map(mark => mark.ink)
  apartments.first_where(
    number => inks == capitals(number).map(character => Ink.certain(character))
  )
}

// The division has to be possible for this form.
pub fn doubt(division: Division, form: Form, apartments: [Text], edit doubts: Doubts) -> Int {
  var total = if form.until is none { 0 } else { former_address_doubt }
  for field in Field.all {
    total += part_doubt(division.fields.get(field), form.address.get(field), edit doubts)
      else panic("marks that fit have an alignment")
  }

  if not division.apartment.is_empty() {
    total += least_doubt(division.announcement, divisions.announcements, edit doubts)
      + least_doubt(division.apartment, apartments, edit doubts)
  }

  total
}

fn least_doubt(marks: [Mark], texts: [Text], edit doubts: Doubts) -> Int {
  texts.filter_map(text => part_doubt(marks, text, edit doubts)).min()
    else panic("one of the texts fits")
}

fn part_doubt(marks: [Mark], text: Str, edit doubts: Doubts) -> Int? {
  if marks.is_empty() { 0 } else { doubts.of(marks, text) }
}

// Weighs each building under every address that it has had, and ranks those that fit.
pub fn rank_all(
  buildings: [Building],
  register: Register,
  all_divisions: [Division],
) -> List<Candidate> {
  claim every one in result {
    buildings.has(one.building)
      and all_divisions.has(one.division)
      and register.forms(one.building).has(one.form)
  }

  claim every building in buildings {
    is_ruled_out(building, register.forms(building), all_divisions)
      or any one in result { one.building == building }
  }

  claim every at in 1..result.size { result[at - 1].doubt <= result[at].doubt }

  var found = List<Candidate>(), doubts = Doubts.new()
  for at, building in buildings {
    invariant every one in found {
      buildings.has(one.building)
        and all_divisions.has(one.division)
        and register.forms(one.building).has(one.form)
    }

    invariant every earlier in buildings[..at] {
      is_ruled_out(earlier, register.forms(earlier), all_divisions)
        or any one in found { one.building == earlier }
    }

    if weigh(building, register.forms(building), all_divisions, edit doubts) is some(one) {
      found.push(one)
    }
  }

  rank(found)
}

// Puts the least doubtful first, and otherwise sorts as a street is walked.
pub fn rank(take found: List<Candidate>) -> List<Candidate> {
  claim is_permutation(result, old found)
  claim every at in 1..result.size { result[at - 1].doubt <= result[at].doubt }

  found.sort_by(
    one => (
      one.doubt,
      one.building.town[..],
      one.building.street[..],
      one.building.number.size,
      one.building.number[..],
      one.building.postcode[..],
    )
  )
  found
}
