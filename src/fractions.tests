import big { Integer }

data Term { numerator: Numerator, denominator: Denominator }
type Terms = List<Term> where it.size <= max_terms

fn is_sum_negative(terms: [Term]) -> Bool {
  var sum = FractionSum.zero()
  for term in terms { sum.add(term.numerator, term.denominator) }
  sum.is_negative()
}

fn term(numerator: Numerator, denominator: Denominator) -> Term { Term { numerator, denominator } }

test "fractions whose digits never end can still cancel" {
  expect not is_sum_negative([])
  expect not is_sum_negative([term(1, 3), term(1, 6), term(-1, 2)])
  expect not is_sum_negative([term(-1, 3), term(-1, 6), term(1, 2)])
  expect is_sum_negative([term(1, 3), term(1, 7), term(-1, 2)])
}

test "the sign is that of the sum over a common denominator" (terms: Terms) {
  var numerator = Integer.from_int(0), common = Integer.from_int(1)
  for each in terms {
    numerator =
      numerator.mul_int(each.denominator).add(Integer.from_i128(each.numerator).mul(common))
    common = common.mul_int(each.denominator)
  }

  expect is_sum_negative(terms) == (numerator.sign() < 0)
}

// Returns the x for which x times the number leaves 1, when it's divided by the prime.
fn inverse(number: Int, prime: Int) -> Int {
  var result = 1
  for bit in reverse 0..33 {
    result = Int(i128(result) * result % prime)
    if ((prime - 2) >> bit) % 2 == 1 { result = Int(i128(result) * number % prime) }
  }

  result
}

test "the smallest sum that its denominators allow isn't taken for 0" {
  count = each(1, 2, 3, 7, max_terms - 1)
  var primes = List<Int>(), candidate = (1 << 33) - 1
  while primes.size < count {
    var divisor = 3
    while divisor * divisor <= candidate and candidate % divisor != 0 { divisor += 2 }
    if divisor * divisor > candidate { primes.push(candidate) }
    candidate -= 2
  }

  // These add up to a whole number, plus 1 over the product of the primes.
  var terms = List<Term>(), millionths = 0
  for prime in primes {
    var others = 1
    for other in primes {
      if other != prime { others = Int(i128(others) * other % prime) }
    }

    numerator = inverse(others, prime)
    terms.push(term(numerator, prime))
    millionths += numerator * 1_000_000 / prime
  }

  terms.push(term(-((millionths + 500_000) / 1_000_000), 1))
  expect not is_sum_negative(terms)
  expect is_sum_negative(terms.map(each => term(-each.numerator, each.denominator)))
}
