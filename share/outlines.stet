// A document's outline: the runs of dotted numbers, such as 5.1, 5.2 and 6.1, that label its lines.
// One such number alone could be a quantity, so it takes the lines around it to tell.
import ./labels
import ./steps

pub data OutlineLine { at: Size, number: List<Int>, sentence: Text }

// Returns the lines whose dotted numbers are labels, because they run on without a gap from one
// another or from a heading.
pub fn find(lines: [Text]) -> List<OutlineLine> {
  var runs = List<List<OutlineLine>>()
  for at, text in lines {
    line = as_outline_line(at, labels.without_bullet(text)) else continue

    // "6.1" could follow a quantity such as "5.5" too, so it goes to the longest run that it fits.
    runs.sort_by(run => -run.size)
    match runs.find_where(run => runs_on(run[run.size - 1].number, line.number)) {
      some(found) => runs[found].push(line)
      none => if not is_under_one(line.number) { runs.push([line]) }
    }
  }

  runs
    .filter(run => run.size > 1 or follows_heading(lines[..run[0].at], run[0].number))
    .flat_map(run => run)
}

// A document may begin at "0.1", but "0.75" is a quantity even if "1.1" comes next.
fn is_under_one(number: [Int]) -> Bool { number is [0, part] and part != 1 }

// Whether this is the "2.1" that comes first under the label "2.".
fn follows_heading(earlier: [Text], number: [Int]) -> Bool {
  labeled = earlier.filter(text => labels.after_certain_label(text) is not none)
  heading = labeled.filter_map(text => labels.leading_number(text)).last() else return false
  number == heading + [1]
}

// Reads a line that could be in a run. A certain label, such as "5.1)", is part of its run too.
fn as_outline_line(at: Size, text: Str) -> OutlineLine? {
  number = try labels.leading_number(text)
  if number.size < 2 { return none }
  rest = labels.after_certain_label(text) else (try labels.possible_label(text)).sentence
  OutlineLine { at, number, sentence: steps.tidy(rest) }
}

// After 5.2 comes 5.2.1, 5.3 or 6.1.
fn runs_on(last: [Int], next: [Int]) -> Bool {
  for level, part in next {
    if last.get(level) != part {
      return part - 1 == (last.get(level) else 0) and next[level + 1..].all(it => it == 1)
    }
  }

  false
}
