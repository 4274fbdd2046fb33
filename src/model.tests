// A model that walks the calendar a day at a time, as a clerk might. It shares no code with the
// program, and doesn't use the library's dates.
import ./helpers { header }

pub type Year = Int where 2023 <= it <= 2024 or it == 2100
pub data ModelDay { text: Text, day: Int, ends_month: Bool }

// Every day from October of the year before to the end of the year after.
pub fn days_around(middle: Int) -> List<ModelDay> {
  var days = List<ModelDay>()
  for year in middle - 1..=middle + 1 {
    is_leap = year % 4 == 0 and (year % 100 != 0 or year % 400 == 0)
    for at, length in [31, if is_leap { 29 } else { 28 }, 31, 30, 31, 30, 31, 31, 30, 31, 30, 31] {
      if year < middle and at < 9 { continue }
      for number in 1..=length {
        text = "{year}-{(at + 1).zero_pad(2)}-{number.zero_pad(2)}"
        days.push(ModelDay { text, day: number, ends_month: number == length })
      }
    }
  }

  days
}

// `came` and `went` are positions among the days. `went` is the first that isn't paid for.
pub data Holding {
  unit: Text,
  cents: Int,
  came: Int,
  came_by: Text,
  went: Int = 9999,
  went_by: Text = "",
}

fn dollars(cents: Int) -> Text {
  "{if cents < 0 { "-" } else { "" }}{cents.abs() / 100}.{(cents.abs() % 100).zero_pad(2)}"
}

// A charge or a credit. `day`, `start` and `end` are positions among the days, and `end` is the day
// after its period.
data Posting { item: Text, unit: Text, day: Int, start: Int, end: Int, rent: Int, cents: Int }

// One tenant's table below its headings, with single spaces between words, its total, and the
// charges and credits in it.
data Table { lines: List<Text>, cents: Int, postings: List<Posting> }

fn model_table(days: [ModelDay], anchor: Int, holdings: [Holding], through: Int) -> Table {
  var due_days = List<Int>(), table_lines = List<Text>(), tenant_total = 0
  var postings = List<Posting>()
  for at, each in days {
    if each.day == anchor or (each.ends_month and each.day < anchor) { due_days.push(at) }
  }

  for at, start in due_days {
    if start > through { break }
    end = due_days[at + 1]
    var lines = List<Text>(), total = 0
    for today in start..end {
      for holding in holdings {
        had = today > start and holding.came < today <= holding.went
        has = holding.came <= today < holding.went
        if had == has { continue }

        exact = holding.cents * (end - today)
        price = exact / (end - start) + if exact % (end - start) * 2 >= end - start { 1 } else { 0 }
        amount = if has { price } else { -price }
        cause = if holding.came == today { holding.came_by } else { "Rent" }
        item = if has { "{cause} charge" } else { "{holding.went_by} credit" }
        share = "{end - today}/{end - start} {dollars(holding.cents)}"
        lines.push("{item} {holding.unit} {days[today].text} {share} {dollars(amount)}")
        postings.push(Posting {
          item,
          unit: holding.unit,
          day: today,
          start,
          end,
          rent: holding.cents,
          cents: amount,
        })

        total += amount
      }
    }

    if lines.is_empty() { continue }
    lines[0] = "{days[start].text} to {days[end - 1].text} {lines[0]}"
    table_lines.append(lines + ["Period total {dollars(total)}"])
    tenant_total += total
  }

  Table {
    lines: table_lines + ["Tenant total {dollars(tenant_total)}"],
    cents: tenant_total,
    postings,
  }
}

pub type Kind = move_in | transfer | move_out

// A row of the file. `day` is a position among the days.
pub data Entry {
  day: Int,
  tenant: Text,
  kind: Kind,
  unit: Text,
  to_unit: Text = "",
  cents: Int = 0,
  anchor: Int? = none,
}

pub fn file_of(days: [ModelDay], entries: [Entry]) -> Text {
  var file: Text = header
  for entry in entries {
    (rent, anchor) = (dollars(entry.cents), entry.anchor.map(number => "{number}") else "")
    file += "{days[entry.day].text},{entry.tenant},"
    file += match entry.kind {
      :move_in => "move-in,{entry.unit},,{rent},{anchor}\n"
      :transfer => "transfer,{entry.unit},{entry.to_unit},{rent},{anchor}\n"
      :move_out => "move-out,{entry.unit},,,{anchor}\n"
    }
  }

  file
}

pub data Account { name: Text, anchor: Int, holdings: List<Holding> = [] }

// There is one message, unless a unit has several other tenants, when any of them may be named.
pub data Refusal { line: Int, messages: List<Text> }

fn is_same(a: Str, b: Str) -> Bool { a.equals_no_case_ascii(b) }

fn Account.holding_of(self, unit: Str) -> Int? {
  @holdings.find_where(each => is_same(each.unit, unit) and each.went_by == "")
}

// Returns the accounts in the order that they were opened, or fails with the first Refusal.
pub fn accounts_of(days: [ModelDay], entries: [Entry], bills_move_outs: Bool) -> List<Account> {
  for at, entry in entries {
    if entry.kind != :move_in and entry.anchor is not none {
      event = entry.kind.name.replace("_", "-")
      fail Refusal { line: at + 2, messages: ["anchor has to be blank for a {event}"] }
    }
  }

  var accounts = List<Account>()
  for today, date in days {
    for at, entry in entries {
      if entry.day == today and post(edit accounts, entry, date) is some(message) {
        fail Refusal { line: at + 2, messages: [message] }
      }
    }

    // Of the rows that left a unit shared, the last is blamed.
    for at, entry in reverse entries {
      if entry.day != today or entry.kind == :move_out { continue }
      unit = if entry.kind == :transfer { entry.to_unit } else { entry.unit }
      names = accounts.filter(each => each.holding_of(unit) is not none).map(each => each.name)
      others = names.filter(name => not is_same(name, entry.tenant))
      if 0 < others.size < names.size {
        messages = others.map(name => "unit {unit} is still rented to {name} on {date.text}")
        fail Refusal { line: at + 2, messages }
      }
    }

    if bills_move_outs { add_move_out_day(edit accounts, entries, today) }
  }

  accounts
}

// Whether the entry takes the tenant into the unit or out of it.
pub fn Entry.names(self, tenant: Str, unit: Str) -> Bool {
  is_same(@tenant, tenant)
    and (is_same(@unit, unit) or (@kind == :transfer and is_same(@to_unit, unit)))
}

// Whether the entry is a move-out that isn't part of a rent change.
pub fn is_real_move_out(entries: [Entry], at: Size) -> Bool {
  entry = entries[at]
  next = entries[at + 1..].first_where(
    each => each.day == entry.day and each.names(entry.tenant, entry.unit)
  )
  entry.kind == :move_out and next?.kind != :move_in
}

// Going up the file, each of the day's real move-outs pays for it, unless someone already does.
fn add_move_out_day(edit accounts: List<Account>, entries: [Entry], today: Int) {
  for at, entry in reverse entries {
    if entry.day != today or not is_real_move_out(entries, at) { continue }
    is_paid_for = accounts.any(account => {
      account.holdings.any(each => is_same(each.unit, entry.unit) and each.went > today)
    })

    if is_paid_for { continue }
    edit account =
      accounts.first_where(each => is_same(each.name, entry.tenant)) else panic("it was posted")

    // Each of the tenant's later move-outs from the unit today ended a later one of these holdings.
    ended = List.filled_by(account.holdings.size, position => position).filter(position => {
      holding = account.holdings[position]
      is_same(holding.unit, entry.unit) and holding.went_by == "Move-out"
    })

    later = entries[at + 1..].count(
      each => each.day == today and each.kind == :move_out and each.names(entry.tenant, entry.unit)
    )
    account.holdings[ended[ended.size - 1 - later]].went = today + 1
  }
}

// Returns what is wrong with the entry, if anything.
fn post(edit accounts: List<Account>, entry: Entry, date: ModelDay) -> Text? {
  at = accounts.find_where(each => is_same(each.name, entry.tenant)) else accounts.size
  if at == accounts.size {
    accounts.push(Account { name: entry.tenant, anchor: entry.anchor else date.day })
  }

  edit account = accounts[at]
  if entry.anchor is some(given) and given != account.anchor {
    return "{entry.tenant} already has anchor {account.anchor}, so it can't be {given}"
  }

  is_transfer = entry.kind == :transfer
  if is_transfer and is_same(entry.unit, entry.to_unit) {
    return "a transfer needs two different units"
  }

  if entry.kind != :move_in {
    held = account.holding_of(entry.unit)
      else return "{entry.tenant} isn't in unit {entry.unit} on {date.text}"
    account.holdings[held].went = entry.day
    account.holdings[held].went_by = if is_transfer { "Transfer" } else { "Move-out" }
  }

  if entry.kind != :move_out {
    unit = if is_transfer { entry.to_unit } else { entry.unit }
    if account.holding_of(unit) is not none {
      return "{entry.tenant} is already in unit {unit} on {date.text}"
    }

    came_by = if is_transfer { "Transfer" } else { "Move-in" }
    account.holdings.push(Holding { unit, cents: entry.cents, came: entry.day, came_by })
  }

  none
}

// Returns the statement's lines from the first tenant on, with single spaces between words.
pub fn statement_of(days: [ModelDay], accounts: [Account], through: Int) -> List<Text> {
  var lines = List<Text>(), cents = 0
  for account in accounts {
    billed = model_table(days, account.anchor, account.holdings, through)
    lines.push("{account.name}, anchor day {account.anchor}")
    if billed.lines.size == 1 {
      lines.push("Nothing to bill.")
    } else {
      lines.push("Period Item Unit From Days Rent Amount")
      lines.extend(billed.lines)
    }

    lines.push("")
    cents += billed.cents
  }

  lines + ["Total for all tenants: {dollars(cents)}"]
}

// Everything that the account is billed, taken from a statement that goes on well past any run.
fn Account.postings(self, days: [ModelDay]) -> List<Posting> {
  model_table(days, @anchor, @holdings, days.size - 40).postings
}

// Returns the run's lines from the first tenant on, with single spaces between words.
pub fn run_of(days: [ModelDay], accounts: [Account], from: Int, through: Int) -> List<Text> {
  var lines = List<Text>(), before = 0, total = 0
  for account in accounts {
    postings = account.postings(days)
    before += postings.filter(each => each.day < from).sum(each => each.cents)
    shown = postings.filter(each => from <= each.day <= through)
    if shown.is_empty() { continue }

    lines.push("{account.name}, anchor day {account.anchor}")
    lines.push("Period Item Unit From Days Rent Amount")
    for at, each in shown {
      is_first = at == 0 or shown[at - 1].start != each.start
      period = if is_first { "{days[each.start].text} to {days[each.end - 1].text} " } else { "" }
      share = "{each.end - each.day}/{each.end - each.start} {dollars(each.rent)}"
      lines.push(
        "{period}{each.item} {each.unit} {days[each.day].text} {share} {dollars(each.cents)}"
      )
    }

    cents = shown.sum(each => each.cents)
    lines.extend(["Tenant total {dollars(cents)}", ""])
    total += cents
  }

  lines + [
    "Billed before {days[from].text}: {dollars(before)}",
    "Total for this run: {dollars(total)}",
    "Billed through {days[through].text}: {dollars(before + total)}",
  ]
}

// Returns the run's CSV rows. No name here needs quotes.
pub fn csv_of(days: [ModelDay], accounts: [Account], from: Int, through: Int) -> Text {
  var rows = ""
  for account in accounts {
    for each in account.postings(days) {
      if each.day < from or each.day > through { continue }
      period = "{days[each.start].text},{days[each.end - 1].text}"
      share = "{each.end - each.day},{each.end - each.start},{dollars(each.rent)}"
      what = "{account.name},{each.unit},{each.item}"
      rows += "{days[each.day].text},{what},{period},{share},{dollars(each.cents)}\n"
    }
  }

  rows
}
