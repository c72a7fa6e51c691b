const basics = "offer: 300,000\ndeadline: 3 weeks\nfallback: 250000.50\n"

fn chance_of(week: Week, offer: Amount?) -> Text {
  week.offers.chance_that(outcome => outcome?.price == offer).exact()
}

fn complaint(text: Str) -> Text {
  _ = read_sale(text) catch e { return "{e.line else 0}: {e.message}" }
  "no complaint"
}

test "unless the agent says so, nothing costs, collapses or returns" {
  sale = read_sale(basics)
  expect sale.offers[0].price == 300_000 and sale.fallback == 250_000.50 and sale.deadline() == 3
  expect sale.buyers[0].closing_weeks == 0
    and sale.buyers[0].lost_weeks == 0
    and sale.buyers[0].collapse_chance.exact() == "0"
  for week in sale.weeks {
    expect chance_of(week, none) == "1"
    expect week.return_chance.exact() == "0" and week.costs_so_far == 0
  }
}

test "lines apply to their own weeks, and add up where they overlap" {
  sale = read_sale(
    basics + """
      cost: 100
      cost: 50 in week 2
      chance: 10% of 310,000
      chance: 1/3 of 310,000 in weeks 2-3
      chance: 50% of 290,000 in week 3
      returns: 25% in weeks 1-2
      """
  )
  expect sale.weeks.map(week => "{week.costs_so_far}") == ["100.00", "250.00", "350.00"]
  expect sale.weeks.map(week => chance_of(week, 310_000)) == ["1/10", "13/30", "13/30"]
  expect sale.weeks.map(week => chance_of(week, none)) == ["9/10", "17/30", "1/15"]
  expect sale.weeks.map(week => week.return_chance.exact()) == ["1/4", "1/4", "0"]
}

test "a collapse loses as many weeks as closing takes, unless the agent says otherwise" {
  expect read_sale(basics + "closing: 2 weeks").buyers[0].lost_weeks == 2
  expect read_sale(basics + "closing: 2 weeks\nlost: 1 week").buyers[0].lost_weeks == 1
}

test "comments, capitals, spacing and a Windows editor make no difference" {
  sale = read_sale("\u{feff}# Elm Street\r\n\r\n Cost :\t5  IN Weeks 2 - 3 # rates\r\n" + basics)
  expect sale.weeks[2].costs_so_far == 10
}

test "a comment doesn't swallow the line below it" {
  line_break = each("\r", "\u{2028}")
  sale = read_sale(basics + "cost: 5 # rates{line_break}collapse: 50%")
  expect sale.buyers[0].collapse_chance.exact() == "1/2"
}

test "a mistake in a line is reported with its number" {
  (line, message) = each(
    ("fallback: 1", "'fallback' is given twice"),
    ("colapse: 1%", "expected one of these, and a colon: offer, deadline,"),
    ("cost", "expected one of these, and a colon"),
    ("cost: -5", "expected an amount such as 300,000 or 450.50, but found '-5'"),
    ("cost: 90,000,000,000,000,000", "the costs are too large to add up"),
    ("collapse: 15", "expected a chance up to 100%"),
    ("collapse: 15% in week 1", "expected a chance up to 100%"),
    ("chance: 10%", "expected a chance and a price"),
    ("closing: 2 months", "expected a time such as 4 weeks"),
    ("lost: 99999999999999999999 weeks", "expected a time such as 4 weeks"),
    ("cost: 5 in march", "expected weeks such as"),
    ("cost: 5 in week 0", "expected weeks in order, from 1 to the deadline in week 3"),
    ("cost: 5 in weeks 2-4", "expected weeks in order"),
    ("cost: 5 in weeks 3-2", "expected weeks in order"),
  )
  expect complaint(basics + line).starts_with("4: {message}")
}

test "lines that don't fit together are refused" {
  expect complaint("") == "0: there's no 'offer:' line"
  expect complaint(basics + "chance: 60% of 1\nchance: 41% of 2 in week 2")
    == "0: the chances of offers in week 2 total more than 100%"
  expect complaint(basics + "returns: 1%\nreturns: 2% in week 3")
    == "5: 'returns' is given twice for week 3"
  expect complaint(basics + "closing: 4 weeks")
    == "0: closing takes too long for any offer to close by the deadline"
}

test "a deadline may be ten years away, and a mistyped one is refused" {
  sale = "offer: 1\nfallback: 1\ndeadline: "
  expect read_sale(sale + "520 weeks").deadline() == 520
  expect complaint(sale + "{each(712, 521, 2027, 300_000, 20_270_401)} weeks")
    == "3: the deadline can't be more than 520 weeks away"
}

type OneOfFour = Int where 1 <= it <= 4
type Twelfths = Int where 0 <= it <= 7
type Subject = cost(u16) | offer(price: OneOfFour, chance: Twelfths) | returns(Twelfths)
data Line { subject: Subject, weeks: (OneOfFour, OneOfFour)? }
type Lines = List<Line> where it.size <= 6

fn Line.covers(self, week: Int) -> Bool {
  (one, other) = @weeks else return true
  min(one, other) <= week <= max(one, other)
}

fn Line.written(self) -> Text {
  what = match @subject {
    :cost(amount) => "cost: {amount}"
    :offer(price, twelfths) => "chance: {twelfths}/12 of {price}"
    :returns(twelfths) => "returns: {twelfths}/12"
  }

  (one, other) = @weeks else return what
  "{what} in weeks {min(one, other)}-{max(one, other)}"
}

fn is_twelfths(found: Chance, twelfths: Int) -> Bool {
  found.numerator.mul_int(12) == found.denominator.mul_int(twelfths)
}

test "any lines are added up week by week, and refused only if they clash" (lines: Lines) {
  text = "offer: 1\nfallback: 1\ndeadline: 4 weeks\n" + lines.map(line => line.written()).join("\n")
  weeks =
    [1, 2, 3, 4].map(week => lines.filter(line => line.covers(week)).map(line => line.subject))
  clashes = weeks.any(subjects => {
    subjects.count(subject => subject is :returns(_)) > 1
      or subjects.sum(subject => if subject is :offer(_, twelfths) { twelfths } else { 0 }) > 12
  })

  if clashes {
    expect read_sale(text) fails Mistake { .. }
    return
  }

  sale = read_sale(text)
  var paid = 0
  for at, subjects in weeks {
    var by_price = [0; 5], returns = 0
    for subject in subjects {
      match subject {
        :cost(amount) => paid += amount
        :offer(price, twelfths) => by_price[price] += twelfths
        :returns(twelfths) => returns = twelfths
      }
    }

    week = sale.weeks[at]
    expect week.costs_so_far.units == paid * 100
    expect is_twelfths(week.return_chance, returns)
    expect is_twelfths(week.offers.chance_that(offer => offer is none), 12 - by_price.sum())
    for price in 1..=4 {
      found = week.offers.chance_that(offer => offer?.price.units == price * 100)
      expect is_twelfths(found, by_price[price])
    }
  }
}

// These are all the line breaks that Unicode has.
table LineBreak       | written: Str {
  line_feed           | "\n"
  windows             | "\r\n"
  carriage_return     | "\r"
  vertical_tab        | "\u{b}"
  form_feed           | "\u{c}"
  next_line           | "\u{85}"
  line_separator      | "\u{2028}"
  paragraph_separator | "\u{2029}"
}

data Layout { cost: u8?, has_comment: Bool, end: LineBreak }

test "every line is read, under its own number, however the lines end" (layouts: List<Layout>) {
  var text = "", entries = List<Entry>()
  for index, layout in layouts {
    if layout.cost is some(cost) {
      text += "cost: {cost}"
      entries.push(Entry { line: index + 1, name: :cost, value: "{cost}" })
    }

    text += if layout.has_comment { "# cost: £9…" } else { " " }
    text += layout.end.written
  }

  expect read_entries(text) == entries
}

data Terms { offer: Amount, fallback: Amount, closing: Deadline, deadline: Deadline, lost: Size }

test "a sale has the terms that were written, however large" (terms: Terms) {
  text = """
    offer: {terms.offer}
    fallback: {terms.fallback}
    closing: {terms.closing} weeks
    deadline: {terms.deadline} weeks
    lost: {terms.lost} weeks
    """
  if terms.closing > terms.deadline {
    expect complaint(text) == "0: closing takes too long for any offer to close by the deadline"
    return
  }

  sale = read_sale(text)
  expect sale.offers[0].price == terms.offer and sale.fallback == terms.fallback
  expect sale.buyers[0].closing_weeks == terms.closing and sale.buyers[0].lost_weeks == terms.lost
  expect sale.deadline() == terms.deadline
}

const cash = "buyer: cash, closing 2 weeks, collapse 3%\n"

fn listed(sale: Sale) -> List<Text> {
  sale.buyers.map(buyer => {
    "{buyer.name} {buyer.closing_weeks} {buyer.collapse_chance.exact()} {buyer.lost_weeks}"
  })
}

test "buyers are listed after the usual one, and lose their own closing time unless it's given" {
  chain = "BUYER: Chain ,Closing 9 weeks,  collapse 1/3, lost 1 week\n"
  sale = read_sale(chain + basics + cash + "closing: 3 weeks\ncollapse: 25%\nlost: 5 weeks")
  expect listed(sale) == ["usual 3 1/4 5", "chain 9 1/3 1", "cash 2 3/100 2"]
}

test "a price may name a buyer who's described later, by any word" {
  name = each("cash", "in", "of", "from", "week", "closing")
  sale = read_sale("""
    offer: 5 from {name.upper_ascii()}
    deadline: 2 weeks
    fallback: 1
    chance: 1/2 of 7 from {name} in week 2
    chance: 1/4 of 7 from {name}
    chance: 1/8 of 7 from usual
    chance: 1/8 of 7 in week 1
    buyer: {name}, closing 1 week, collapse 0%
    """)
  expect sale.offers == [Offer { price: 5, buyer: 1 }]
  for buyer, chances in ["1/4 1/8", "1/4 3/4"] {
    offer = Offer { price: 7, buyer }
    found = sale.weeks.map(week => week.offers.chance_that(fresh => fresh == offer).exact())
    expect found.join(" ") == chances
  }
}

test "a mistake about a buyer is reported with its line" {
  terms = "closing 1 week, collapse 1%"
  (line, message) = each(
    ("chance: 0% of 1 from Csah in week 1", "no 'buyer:' line describes 'csah'"),
    ("offer: 1 from smith", "no 'buyer:' line describes 'smith'"),
    ("buyer: CASH, {terms}", "the buyer 'cash' is described twice"),
    ("buyer: usual, {terms}", "the buyer 'usual' is described twice"),
    ("buyer: mr smith, {terms}", "expected a name that's one word of the letters a to z"),
    ("buyer: b2, {terms}", "expected a name"),
    ("buyer: josé, {terms}", "expected a name"),
    ("buyer: , {terms}", "expected a name"),
    ("buyer: b, closing 1 week", "expected a buyer such as"),
    ("buyer: b, {terms}, lost 1 week, lost 1 week", "expected a buyer such as"),
    ("buyer: b, collapse 1%, closing 1 week", "expected 'closing' and its value"),
    ("buyer: b, closing 1 week, lost 1 week", "expected 'collapse' and its value"),
    ("buyer: b, {terms},", "expected 'lost' and its value"),
    ("buyer: b, closing 1 week, collapse 2,5%", "expected a chance"),
    ("chance: 1% of 1 from", "expected an amount"),
    ("chance: 1% of 1 from in week 1", "expected an amount"),
    ("cost: 5 from cash", "expected an amount"),
  )
  expect complaint(basics + cash + line).starts_with("5: {message}")
}

test "a week's chances total at most 100% over all buyers" {
  expect complaint(basics + cash + "chance: 60% of 1\nchance: 41% of 1 from cash in week 2")
    == "0: the chances of offers in week 2 total more than 100%"
}

test "closing too late is a mistake only if none of today's offers is in time" {
  sale = cash + "fallback: 1\noffer: 2 from cash\n"
  expect complaint(sale + "deadline: 2 weeks\nclosing: 3 weeks") == "no complaint"
  expect complaint(sale + "deadline: 1 week\noffer: 1") == "no complaint"
  expect complaint(sale + "deadline: 1 week")
    == "0: closing takes too long for any of today's offers to close by the deadline"
}

test "a commission that isn't a rate below 100% is reported with its line" {
  value = each("", "1.5", "-1%", "100%", "3/3", "101%", "1% in week 2", "1% from 5")
  expect complaint(basics + "commission: {value}")
    == "4: expected a rate below 100%, such as 1.5% or 1/60, but found '{value}'"
}

test "anything else in a commission with a target is reported with its line" {
  (value, message) = each(
    ("100% or 2% from 5", "expected a rate below 100%"),
    ("or 2% from 5", "expected a rate below 100%"),
    ("1% or", "expected a rate below 100%"),
    ("1% or 2% or 3% from 5", "expected a rate below 100%"),
    ("1% or 2% from", "expected a second rate and its target"),
    ("1% or 2% from cash", "expected an amount"),
    ("1% or 2% from 5 in week 1", "expected an amount"),
    ("1% or 2% from 5 or 3% from 9", "expected an amount"),
  )
  expect complaint("commission: {value}\n" + basics + cash).starts_with("1: {message}")
}
