import ./budgets { Budget, no_budgets }
import ./file_state { FileState }
import ./order { Order }
import ./plan { Plan }
import ./samples { budgets_of }
import ./sitting { Sitting, budget_keys, down, panel, pasted, single_spaced }

const backspace = "\x7f"
const escape = "\x1b"
const refusal = "Refused: enter whole µs from 1 to 1,000,000."

fn is_open(screen: Str) -> Bool { screen.contains("Budget for") }

test "a budget is unsaved work, and each change to it is one step for u" {
  var sitting = Sitting(size: (80, 20))
  sitting.state.file = FileState(none)
  met = sitting.press(budget_keys(4, 20_445))
  expect met.contains("all budgets met") and met.contains("· changed")

  delays = sitting.press(budget_keys(4, 20_444))
  expect delays.contains("Longest delay") and delays.contains("1 budget missed")
  timeline = sitting.press("t")
  expect timeline.contains("on the timeline") and timeline.contains("1 budget missed")
  expect single_spaced(panel(sitting.press("v"), "Budget in µs")[3]) == "20,444 missed by 1"

  expect single_spaced(panel(sitting.press("u"), "Budget in µs")[3]) == "20,445 met"
  _ = sitting.press("uq")
  expect sitting.state.budgets == no_budgets and sitting.session.has_quit()
}

test "the field starts empty, and names the route and any present budget" {
  var sitting = Sitting(size: (80, 20))
  fresh = sitting.press("7b")
  expect fresh.contains("Budget for Coolant → Injector") and fresh.contains("no budget now")

  again = sitting.press("1000000\rb")
  expect again.contains("It's 1,000,000 µs. Leave empty to remove it.")
  expect again.contains(">   µs") and again.contains("Esc cancel")
  expect again.contains("all budgets met")
}

test "a number out of range is refused, and can be mended" {
  var sitting = Sitting(size: (80, 20))
  digits = each("0", "000", "1000001", "18446744073709551617", "9".repeat(100))
  refused = sitting.press("b{digits}\r")
  expect is_open(refused) and refused.contains(refusal)
  expect sitting.state.budgets == no_budgets

  mended = sitting.press(backspace.repeat(digits.size + 1) + "1")
  expect mended.contains("> 1  µs") and not mended.contains("Refused")
  expect not is_open(sitting.press("\r")) and sitting.state.budgets == budgets_of([(4, 1)])
}

test "the end of a long number stays in sight, and leading zeros don't count" {
  var sitting = Sitting()
  expect sitting.press("b" + "0".repeat(100) + "750").contains("000750  µs")
  _ = sitting.press("\r")
  expect sitting.state.budgets == budgets_of([(4, 750)])
}

test "Enter sets, Esc cancels, and Enter on nothing removes" {
  var sitting = Sitting()
  _ = sitting.press("b12sq3{backspace.repeat(3)}000\r")
  expect sitting.state.route_index == 3 and sitting.state.budgets == budgets_of([(4, 12_000)])
  expect sitting.state.needs_saving() and not sitting.state.is_confirming_quit

  expect not is_open(sitting.press("b5" + escape))
  expect sitting.state.budgets == budgets_of([(4, 12_000)])
  expect not is_open(sitting.press("b\r")) and sitting.state.budgets == no_budgets
}

test "no key does its usual job while the field is open" {
  var sitting = Sitting()
  sitting.state.file.note_difference(:changed(copy "hello".bytes))
  _ = sitting.press(" " + down + "b12")
  before = sitting.wait(1s)
  for key in ["\t", "\x1a", down, "\x1b[Z", "\x1b5"] {
    expect sitting.press(key) == before and not sitting.session.has_quit()
  }

  for key in " bfpqRstuv,.-+x٣".chars {
    expect shows(sitting.press("{key}"), "12{key}")
    expect sitting.press(backspace) == before and not sitting.session.has_quit()
  }

  // The routine is still held, since Esc was the field's.
  expect sitting.press(escape).contains("»")
}

test "a screen that's too small keeps the field for later, and q still works there" {
  var sitting = Sitting()
  _ = sitting.press(budget_keys(1, 5) + "b12")
  sitting.session.resize((60, 15))
  expect not is_open(sitting.press("3\r"))
  expect sitting.press("q").contains("before quitting?")

  sitting.session.resize((80, 24))
  expect not is_open(sitting.press("4"))
  expect sitting.press(escape).contains("> 12  µs")
}

// Whether the field shows just this, followed by the cursor.
fn shows(screen: Str, text: Str) -> Bool { screen.contains("│ > {text}  µs") }

test "what isn't a whole number is refused, stays in the field, and isn't a step for u" {
  var sitting = Sitting(size: (80, 20))
  _ = sitting.press(budget_keys(8, 30_000))
  for typed in ["30000.0", "1.5", "30ms", "-5", "1e3", "1,5", "30,00", "12 000", "q", " "] {
    refused = sitting.press("b{typed}\r")
    expect sitting.state.budgets == budgets_of([(8, 30_000)])
    expect shows(refused, typed) and refused.contains(refusal)
    expect not is_open(sitting.press(escape)) and sitting.state.budgets == budgets_of([(8, 30_000)])
  }

  _ = sitting.press("u")
  expect sitting.state.budgets == no_budgets
}

test "a unit is refused until it's erased, and commas are accepted" {
  var sitting = Sitting(size: (80, 20))
  expect sitting.press("v8b30000µs\r").contains(refusal)
  expect sitting.press(backspace + backspace + "\r").contains("30,000  missed by 80,025")
  expect sitting.press("b25,000\r").contains("25,000  missed by 85,025")
  expect sitting.press("b1,000,000\r").contains("1,000,000  met")
  expect sitting.press("b1,000,001\r").contains(refusal)
  expect sitting.state.budgets == budgets_of([(8, 1_000_000)])
}

test "a pasted budget waits for Enter, and then replaces the old one" {
  var sitting = Sitting(size: (80, 20))
  screen = sitting.press(budget_keys(8, 30_000) + "vb" + pasted("25000" + each("", "\n", "\r\n")))
  expect is_open(screen) and sitting.state.budgets == budgets_of([(8, 30_000)])

  entered = sitting.press("\r")
  expect sitting.state.budgets == budgets_of([(8, 25_000)])
  expect screen.contains("> 25000 ") and entered.contains("25,000  missed by 85,025")
  expect sitting.press("u").contains("30,000  missed by 80,025")
}

test "a paste that isn't a number is refused" {
  var sitting = Sitting(size: (80, 20))
  text = each("25 ms", "25\n000", "\n")
  expect sitting.press(budget_keys(8, 30_000) + "b" + pasted(text) + "\r").contains(refusal)
  expect sitting.state.budgets == budgets_of([(8, 30_000)])
}

test "a paste does nothing while the field is closed, not even to a message" {
  var sitting = Sitting(size: (80, 20))
  screen = sitting.press(budget_keys(8, 30_000) + "f")
  before = copy sitting.state
  expect sitting.press(pasted("fsq")) == screen
  expect sitting.state == before and not sitting.session.has_quit()
}

// The budget that a person would read in the text. It checks each group of digits, where the
// program writes the number out again.
fn budget_in(text: Str) -> Budget? {
  [word] = text.split(' ').filter(part => not part.is_empty()) else return none
  groups = word.split(',').list()
  if groups.size > 1 {
    if not (1 <= groups[0].size <= 3) or groups[0].starts_with("0") { return none }
    if groups[1..].any(group => group.size != 3) { return none }
  }

  var number = 0
  for byte in groups.join("").bytes {
    if byte is not '0'..='9' or number > 1_000_000 { return none }
    number = number * 10 + Int(byte - '0')
  }

  Budget.of(number)
}

test "spaces at either end don't count, and commas have to be where the screen puts them" {
  var sitting = Sitting()
  _ = sitting.press("b" + each("  25000", "25000 ", " 25,000  ") + "\r")
  expect sitting.state.budgets == budgets_of([(4, 25_000)])

  misplaced = each("0,500", "025,000", "1000,000", "1,00,000", ",500", "500,", "1,,000", ",")
  expect sitting.press("b{misplaced}\r").contains(refusal)
  expect sitting.state.budgets == budgets_of([(4, 25_000)])
}

test "the end of a long text stays in sight, even if its characters are wide" {
  var sitting = Sitting(size: (80, 20))
  expect sitting.press("b" + "５".repeat(100) + "x").contains("５x  µs")
}

const old_budget = 777

fn with_open_field() -> Sitting {
  var sitting = Sitting(size: (80, 20))
  _ = sitting.press(budget_keys(8, old_budget) + "b")
  sitting
}

// Presses Enter in the open field, once `text` has been put there.
fn expect_enter_to_take(edit sitting: Sitting, text: Str) {
  before = copy sitting.state
  expect before.plan() == Plan { order: Order.initial(), budgets: budgets_of([(8, old_budget)]) }
  if text.char_count() <= 16 { expect shows(sitting.press(""), text) }

  screen = sitting.press("\r")
  if text.is_empty() {
    expect sitting.state.budgets == no_budgets and not is_open(screen)
  } else if budget_in(text) is some(budget) {
    expect sitting.state.budgets == budgets_of([(8, budget)]) and not is_open(screen)
  } else {
    expect sitting.state.plan() == before.plan() and sitting.state.history == before.history
    expect screen.contains(refusal)
    if text.char_count() <= 16 { expect shows(screen, text) }
  }
}

type PrintableAscii = u8 where ' ' <= it <= '~'

// Random characters seldom make a number, so these are the parts of one, and of near misses.
table Part     | text: Str {
  space        | " "
  comma        | ","
  zero         | "0"
  five         | "5"
  thousands    | ",000"
  micro        | "µ"
  arabic_three | "٣"
  wide_five    | "５"
  emoji        | "🙂"
}

type Piece = digits(Budget) | grouped(Budget) | part(Part) | ascii(PrintableAscii)

table text_of(piece: Piece) -> Text {
  :digits(number)  => "{number}"
  :grouped(number) => number.with_commas()
  :part(part)      => part.text
  :ascii(byte)     => "{Char(byte)}"
}

// What only a paste can bring, and how the field has to show it.
table Control  | text: Str  | shown: Str {
  tab          | "\t"       | " "
  line_feed    | "\n"       | " "
  enter        | "\r"       | " "
  both_endings | "\r\n"     | " "
  ctrl_c       | "\x03"     | "�"
  null         | "\x00"     | "�"
  delete       | "\x7f"     | "�"
  escape       | "\x1b"     | "�"
  clear_screen | "\x1b[2J"  | "�[2J"
  eight_bit    | "\u{9b}"   | "�"
  reversal     | "\u{202e}" | "�"
  zero_width   | "\u{200b}" | "�"
}

type Edit = type_in(Piece) | paste(Piece?, Control?, Piece?) | erase
type Edits = List<Edit> where it.size <= 6

test "Enter sets just the number that any edits leave, or refuses and changes nothing" (
  edits: Edits,
) {
  var sitting = with_open_field(), expected = List<Char>()
  for step in edits {
    match step {
      :type_in(piece) => {
        _ = sitting.press(text_of(piece))
        expected.append(text_of(piece).char_list())
      }
      :paste(first, control, last) => {
        (start, end) = (first.map(text_of) else "", last.map(text_of) else "")
        _ = sitting.press(pasted("{start}{control?.text else ""}{end}"))
        expected.append("{start}{control?.shown else ""}{end}".char_list())
      }
      :erase => {
        _ = sitting.press(backspace)
        _ = expected.pop()
      }
    }
  }

  expect_enter_to_take(edit sitting, expected.map(char => "{char}").join(""))
}

test "no printable key is skipped, wherever it's typed in a number" {
  number = each("2500", "2,500")
  at = each(0..=number.size)
  for key in u8(' ')..=u8('~') {
    typed = "{number[..at]}{Char(key)}{number[at..]}"
    var sitting = with_open_field()
    _ = sitting.press(typed)
    expect_enter_to_take(edit sitting, typed)
  }
}

test "no control character is skipped or pressed, wherever it's pasted in a number" {
  (control, at) = (each(Control.all), each(0, 2, 4))
  (start, end) = ("2500"[..at], "2500"[at..])
  var sitting = with_open_field()
  _ = sitting.press(pasted("{start}{control.text}{end}"))
  expect_enter_to_take(edit sitting, "{start}{control.shown}{end}")
}

type Cover = closed | too_small | under_the_question

test "no paste does anything while the field is closed or out of sight" (
  cover: Cover,
  text: Text,
  control: Control,
) {
  var sitting = with_open_field()
  if cover is :closed {
    _ = sitting.press(escape)
    expect sitting.press("f").contains("Press u")
  } else {
    sitting.session.resize((60, 15))
  }

  if cover is :under_the_question {
    expect sitting.press("q").contains("before quitting?")
    sitting.session.resize((80, 20))
  }

  screen = sitting.press("")
  before = copy sitting.state
  sitting.session.send_event(:paste("5{control.text}dfsq{text}"))
  expect sitting.press("") == screen and sitting.state == before
  expect not sitting.session.has_quit()
}
