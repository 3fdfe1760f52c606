// The questions that forms ask of a register, about addresses drawn at random from all of it.

import addresses { Address, Number, Register }
import random { Rng }

pub type Kind = confirm | serial | address | apartments | closest

// The usual mix, in tenths.
pub const mix: List<Kind> = [
  :confirm,
  :confirm,
  :confirm,
  :serial,
  :serial,
  :serial,
  :address,
  :address,
  :apartments,
  :closest,
]

// Enough that drawing a batch doesn't leave its streets in the processor's cache.
const batch_size = 500_000

// A form's names are its own, and aren't borrowed from the register.
type Question {
  kind: Kind,
  town: Text,
  street: Text,
  house: Number,
  apartment: Number?,
  serial: Int,
}

fn Question.address(self) -> Address {
  Address { town: @town, street: @street, house: @house, apartment: @apartment }
}

// Returns how long the answers took, and a sum of them for comparing builds.
pub fn time(register: Register, kinds: [Kind], count: Size) -> (Duration, Int) {
  var rng = random.new(2), spent = 0s, sum = 0
  for done in 0..count by batch_size {
    batch = List.filled_by(min(batch_size, count - done), _ => draw(register, kinds, edit rng))
    start = Clock.monotonic()
    for question in batch { sum += answer(register, question) }
    spent += Clock.monotonic() - start
  }

  (spent, sum)
}

fn answer(register: Register, question: Question) -> Int {
  match question.kind {
    :confirm => Int(register.has(question.address()))
    :serial => register.serial_of(question.address()) else -1
    :address => {
      found = register.address_at(question.serial) else return -1
      found.town.size
        + found.street.size
        + weight(found.house)
        + (found.apartment.map(weight) else 0)
    }
    :apartments => {
      found = register.apartments(question.town, question.street, question.house) else return -1
      found.size + (found.last().map(weight) else 0)
    }
    :closest => {
      found = register.closest(question.town, question.street, question.house) else return -1
      found.sum(weight)
    }
  }
}

fn weight(number: Number) -> Int { Int(number.digits) + Int(number.letter is not none) }

fn draw(register: Register, kinds: [Kind], edit rng: Rng) -> Question {
  serial = rng.below(register.size())
  real = register.address_at(serial) else panic("a serial number has no address")
  var question = Question {
    kind: kinds[rng.below(kinds.size)],
    town: real.town,
    street: real.street,
    house: real.house,
    apartment: real.apartment,
    serial,
  }

  if question.kind is :confirm | :serial and rng.below(5) == 0 {
    mistake = Mistake.all[rng.below(Mistake.all.size)]
    while register.has(question.address()) { question.make(mistake) }
  } else if question.kind is :closest {
    while register.apartments(question.town, question.street, question.house) is not none {
      question.house = Number { digits: question.house.digits +% 2 }
    }
  }

  question
}

type Mistake = number | letter | apartment | street

fn Question.make(edit self, mistake: Mistake) {
  match mistake {
    :number => @house.digits = @house.digits +% 2
    :letter if @house.letter != 'Q' => @house.letter = 'Q'
    :letter | :apartment => @apartment = Number { digits: (@apartment?.digits else 0) +% 1 }
    :street => @street.add("s")
  }
}
