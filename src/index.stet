// Says which item of a series a number points to.
import ./numbering { Number }

pub type Lookup = found(Size) | missing | duplicated

// The first and last items that have a number. They differ if it's duplicated.
data Holders { first: Size, last: Size }

pub type Index {
  pub readonly numbers: List<Number>,
  holders: Map<Number, Holders>,
  sorted: List<Number>,
}
  claim lists_holders(@holders, @numbers, @numbers.size)
  claim is_ascending(@sorted)
  claim every number: Number { @sorted.has(number) == @numbers.has(number) }

// `numbers` has the number of each item.
pub fn Index.new(numbers: [Number]) -> Index {
  claim result.numbers == numbers

  var holders = Map<Number, Holders>()
  for item, number in numbers {
    holders[number] = Holders { first: holders.get(number)?.first else item, last: item }
  }

  sorted = holders.keys().sorted()
  prove every i in 0..sorted.size {
    every j in 0..i { sorted[j] != sorted[i] }
  }

  prove every i in 0..sorted.size {
    every j in 0..i { sorted[j] <= sorted[i] }
  }

  Index { numbers, sorted, holders }
}

pub fn Index.find(self, number: Number) -> Lookup {
  claim match result {
    :found(item) => item < @numbers.size
      and every i, each in @numbers { (each == number) == (i == item) }
    :missing => not @numbers.has(number)
    :duplicated => any i in 0..@numbers.size { @numbers[i] == number and @numbers[..i].has(number) }
  }

  holders = @holders.get(number) else return :missing
  if holders.first == holders.last { :found(holders.first) } else { :duplicated }
}

// Returns the numbers in use that come after `low` and before `high`, in order and once each.
pub fn Index.between(self, low: Number, high: Number) -> [Number] {
  claim is_ascending(result)
  claim every number: Number {
    result.has(number) == (@numbers.has(number) and low < number < high)
  }

  later = @sorted[@sorted.partition_point(number => number <= low)..]
  later[..later.partition_point(number => number < high)]
}

// Whether the map is right for the first `count` items.
spec fn lists_holders(map: Map<Number, Holders>, numbers: [Number], count: Int) -> Bool {
  (every i in 0..count {
    map.get(numbers[i]) is some(holders) and holders.first <= i <= holders.last
  })
    and every number, holders in map {
      holders.first <= holders.last < count
        and numbers[holders.first] == number
        and numbers[holders.last] == number
    }
}

pub spec fn is_ascending(numbers: [Number]) -> Bool {
  every i in 0..numbers.size {
    every j in 0..i { numbers[j] < numbers[i] }
  }
}
