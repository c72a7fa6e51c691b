// Reads the agent's description of a sale, whose format README.md gives.
import unicode
import ./commission { Commission, Rate }
import ./fraction { Chance }
import ./money { Amount }
import ./odds
import ./sale { Buyer, Offer, Sale, Week }

// `line` is none if the mistake isn't in any one line.
pub data Mistake { line: Int? = none, message: Text }

// The spec gives no limit, but the work grows far faster than the weeks do. Without this, a
// year or a price that's typed as the deadline would use up the machine's time or memory.
const max_deadline = 520

// The buyer whom the `closing:`, `collapse:` and `lost:` lines describe.
const usual_name: Text = "usual"

type Deadline = Int where 0 <= it <= max_deadline

type Name =
  | offer
  | deadline
  | fallback
  | chance
  | cost
  | closing
  | collapse
  | lost
  | returns
  | buyer
  | commission

// One line, such as "cost: 450 in weeks 1-4".
type Entry { line: Int, name: Name, value: Text }

// A value, and the weeks that it applies to.
type Timed<T> { line: Int, value: T, first: Size, last: Size }

pub fn read_sale(text: Str) -> Sale {
  // The deadline sets how much memory a plan needs, and how deep its recursion goes.
  claim if succeeds { result.deadline() <= 520 }

  entries = read_entries(text)
  described = read_buyers(entries)
  names: List<Text> = [usual_name] + described.map(buyer => buyer.name)
  offers = read_offers(entries, names)
  deadline = required(entries, :deadline, weeks_to_deadline)
  fallback = required(entries, :fallback, amount)
  closing_weeks = optional(entries, :closing, week_count) else 0
  collapse_chance = optional(entries, :collapse, chance) else fraction.no_chance()
  lost_weeks = optional(entries, :lost, week_count) else closing_weeks
  commission = optional(entries, :commission, read_commission)
  buyers = [Buyer { name: usual_name, closing_weeks, collapse_chance, lost_weeks }] + described
  if not offers.any(offer => sale.can_close(buyers, offer, deadline)) {
    // A quicker buyer's offer might still come, and close in time.
    which = if described.is_empty() { "any offer" } else { "any of today's offers" }
    fail Mistake { message: "closing takes too long for {which} to close by the deadline" }
  }

  Sale(offers, fallback, read_weeks(entries, deadline, names), buyers, commission)
}

fn read_entries(text: Str) -> List<Entry> {
  var entries = List<Entry>()
  for index, whole_line in lines_of(text.trim_prefix("\u{feff}")) {
    line = index + 1
    content = whole_line.cut('#').0.lower_ascii()
    if content.is_blank() { continue }
    (word, rest) = content.cut(':')
    (some(name), some(value)) = (Name.from_name(word.trim()), rest) else {
      names = Name.all.map(known => known.name).join(", ")
      fail Mistake { line, message: "expected one of these, and a colon: {names}" }
    }

    entries.push(Entry { line, name, value: value.words().list().join(" ") })
  }

  entries
}

// Splits at anything that an editor may show as a line break, so that a comment ends where it seems
// to. `Str.lines` only knows LF and CR LF.
fn lines_of(text: Str) -> List<Text> {
  unix_text = text.replace("\r\n", "\n")
  unicode.split_where(unix_text, is_line_break).map(line => copy line)
}

fn is_line_break(char: Char) -> Bool {
  char is '\n' | '\r' | '\u{b}' | '\u{c}' | '\u{85}' | '\u{2028}' | '\u{2029}'
}

// The buyers who have a `buyer:` line.
fn read_buyers(entries: [Entry]) -> List<Buyer> {
  var buyers = List<Buyer>()
  for entry in entries.filter(other => other.name == :buyer) {
    buyer = entry.parsed(read_buyer)
    if buyer.name == usual_name or buyers.any(earlier => earlier.name == buyer.name) {
      fail Mistake { line: entry.line, message: "the buyer '{buyer.name}' is described twice" }
    }

    buyers.push(buyer)
  }

  buyers
}

fn read_offers(entries: [Entry], names: [Text]) -> List<Offer> {
  lines = entries.filter(entry => entry.name == :offer)
  if lines.is_empty() { fail missing(:offer) }
  lines.map(entry => entry.parsed(value => read_offer(value, names)))
}

fn read_weeks(entries: [Entry], deadline: Size, names: [Text]) -> List<Week> {
  claim if succeeds { result.size == deadline and sale.costs_never_fall(result) }

  offer_chances = timed(entries, :chance, deadline, value => offer_chance(value, names))
  costs = timed(entries, :cost, deadline, amount)
  return_chances = timed(entries, :returns, deadline, chance)

  var weeks = List<Week>(), costs_so_far: Amount = 0
  for week in 1..=deadline {
    invariant if weeks.last() is some(latest) { latest.costs_so_far <= costs_so_far }

    offers = odds.of<Offer?>(in_week(offer_chances, week).map(item => item.value), none)
      else fail Mistake { message: "the chances of offers in week {week} total more than 100%" }
    for cost in in_week(costs, week) {
      costs_so_far = costs_so_far.checked_add(cost.value)
        else fail Mistake { line: cost.line, message: "the costs are too large to add up" }
    }

    return_chance = match in_week(return_chances, week) {
      [] => fraction.no_chance()
      [only] => only.value
      [_, second, ..] => fail Mistake {
        line: second.line,
        message: "'returns' is given twice for week {week}",
      }
    }

    weeks.push(Week { offers, return_chance, costs_so_far })
  }

  weeks
}

fn in_week<T: Copy>(items: [Timed<T>], week: Int) -> List<Timed<T>> {
  items.filter(item => item.first <= week <= item.last)
}

fn required<T: Owned>(entries: [Entry], name: Name, parse: fn(Str) -> T fails Mistake) -> T {
  optional(entries, name, parse) else fail missing(name)
}

fn missing(name: Name) -> Mistake { Mistake { message: "there's no '{name}:' line" } }

fn optional<T: Owned>(entries: [Entry], name: Name, parse: fn(Str) -> T fails Mistake) -> T? {
  match entries.filter(entry => entry.name == name) {
    [] => none
    [only] => only.parsed(parse)
    [_, second, ..] => fail Mistake { line: second.line, message: "'{name}' is given twice" }
  }
}

fn Entry.parsed<T: Owned>(self, parse: fn(Str) -> T fails Mistake) -> T {
  parse(@value) catch e { fail Mistake { ..e, line: @line } }
}

// Reads all the lines of one name. Each applies to every week, unless it says which.
fn timed<T: Owned>(
  entries: [Entry],
  name: Name,
  deadline: Size,
  parse: fn(Str) -> T fails Mistake,
) -> List<Timed<T>> {
  var items = List<Timed<T>>()
  for entry in entries.filter(other => other.name == name) {
    (what, when) = cut_weeks(entry.value)
    {
      (first, last) = if when is some(weeks) { week_range(weeks, deadline) } else { (1, deadline) }
      items.push(Timed { line: entry.line, value: parse(what), first, last })
    } catch e {
      fail Mistake { ..e, line: entry.line }
    }
  }

  items
}

// Cuts at the "in" before a line's weeks. A buyer may be called "in" too.
fn cut_weeks(value: Str) -> (Str, Str?) {
  if value.contains(" from in in ") { value.cut_last_text(" in ") } else { value.cut_text(" in ") }
}

fn expected(what: Str, found: Str) -> Mistake {
  Mistake { message: "expected {what}, but found '{found}'" }
}

fn amount(text: Str) -> Amount {
  money.read_amount(text) else fail expected("an amount such as 300,000 or 450.50", text)
}

fn chance(text: Str) -> Chance {
  fraction.read_chance(text) else fail expected("a chance up to 100%, such as 15% or 1/3", text)
}

fn rate(text: Str) -> Rate {
  if fraction.read_chance(text) is some(share) and Rate.of(share) is some(found) { return found }
  fail expected("a rate below 100%, such as 1.5% or 1/60", text)
}

fn read_commission(text: Str) -> Commission {
  (first, some(rest)) = text.cut_text(" or ") else return Commission.flat(rate(text))
  (second, some(target)) = rest.cut_text(" from ")
    else fail expected("a second rate and its target, such as 2% from 320,000", rest)
  Commission { below_target: rate(first), from_target: rate(second), target: amount(target) }
}

fn read_buyer(text: Str) -> Buyer {
  parts = text.split(',').map(part => part.trim())
  if not (3 <= parts.size <= 4) {
    fail expected("a buyer such as 'cash, closing 2 weeks, collapse 3%, lost 1 week'", text)
  }

  name = parts[0]
  if name.is_empty() or not name.bytes.all(byte => byte is 'a'..='z') {
    fail expected("a name that's one word of the letters a to z", name)
  }

  closing_weeks = week_count(term(parts[1], :closing))
  collapse_chance = chance(term(parts[2], :collapse))
  lost_weeks = if parts.size == 4 { week_count(term(parts[3], :lost)) } else { closing_weeks }
  Buyer { name, closing_weeks, collapse_chance, lost_weeks }
}

// The "2 weeks" of "closing 2 weeks".
fn term(text: Str, name: Name) -> Str {
  text.strip_prefix("{name} ") else fail expected("'{name}' and its value", text)
}

fn read_offer(text: Str, names: [Text]) -> Offer {
  (price, named) = text.cut_text(" from ")
  name = named else usual_name
  buyer = names.find_where(listed => listed == name)
    else fail Mistake { message: "no 'buyer:' line describes '{name}'" }
  Offer { price: amount(price), buyer }
}

fn offer_chance(text: Str, names: [Text]) -> (Offer?, Chance) {
  (likelihood, some(price)) =
    text.cut_text(" of ") else fail expected("a chance and a price, such as 10% of 310,000", text)
  (read_offer(price, names), chance(likelihood))
}

fn week_count(text: Str) -> Size {
  if text.cut(' ') is (digits, some("week" | "weeks")) and number(digits) is some(count) {
    return count
  }

  fail expected("a time such as 4 weeks", text)
}

fn weeks_to_deadline(text: Str) -> Deadline {
  Deadline.of(week_count(text))
    else fail Mistake { message: "the deadline can't be more than {max_deadline} weeks away" }
}

fn week_range(text: Str, deadline: Size) -> (Size, Size) {
  if text.cut(' ') is ("week" | "weeks", some(range)) {
    (start, end) = range.cut('-')
    if number(start) is some(first) and number(end else start) is some(last) {
      if 1 <= first <= last <= deadline { return (first, last) }
      fail expected("weeks in order, from 1 to the deadline in week {deadline}", text)
    }
  }

  fail expected("weeks such as 'week 3' or 'weeks 1-4'", text)
}

fn number(digits: Str) -> Size? { Size.of(try digits.trim().parse_digits(10)) }
