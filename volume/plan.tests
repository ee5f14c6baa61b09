type Byte = missing | fetched | noted

// Draws a file with a character for each byte: "." is missing, "f" is fetched and "n" is a note.
fn drawn(picture: Str) -> List<Byte> {
  picture.bytes.map(c => if c == '.' { Byte.missing } else if c == 'f' { :fetched } else { :noted })
}

fn requests_for(file: [Byte], link: Link) -> List<Span> {
  var present = SpanSet.new(), notes = SpanSet.new(), requests = List<Span>()
  for at, byte in file {
    if byte != :missing { present.add(Span { start: at, end: at + 1 }) }
    if byte == :noted { notes.add(Span { start: at, end: at + 1 }) }
  }

  while next_request(present, notes, Span { start: 0, end: file.size }, link) is some(request) {
    requests.push(request)
    present.add(request)
  }

  requests
}

fn planned(picture: Str, request_cost: Size, max_request: RequestSize) -> Text {
  requests = requests_for(drawn(picture), Link { request_cost, max_request })
  requests.map(request => "{request.start}..{request.end}").join(" ")
}

test planned {
  "", 3, 99           => ""
  "ffnn", 3, 99       => ""
  "f..ff..f", 3, 99   => "1..7"
  "..fff..", 3, 99    => "0..2 5..7"  // It's a tie, so joining wouldn't be cheaper.
  "..f..", 0, 99      => "0..2 3..5"
  "..n..", 99, 99     => "0..2 3..5"
  ".f.fnf.f.", 99, 99 => "0..3 6..9"
  ".......", 3, 3     => "0..3 3..6 6..7"
  ".f..", 3, 4        => "0..4"
  ".f...", 3, 4       => "0..1 2..5"
}

// Tries every way to cover the missing bytes with requests that leave the notes out.
fn lowest_cost(file: [Byte], link: Link) -> Int {
  var cost_from = List.filled(file.size + 1, 0)
  for start in reverse 0..file.size {
    var choices = List<Int>()
    if file[start] != :missing { choices.push(cost_from[start + 1]) }
    for end in start + 1..=min(file.size, start + link.max_request) {
      if file[end - 1] == :noted { break }
      choices.push(link.request_cost + end - start + cost_from[end])
    }

    cost_from[start] = choices.min() else panic("a byte is either skipped or fetched")
  }

  cost_from[0]
}

fn planned_cost(file: [Byte], link: Link) -> Int {
  requests_for(file, link).sum(request => link.request_cost + request.size())
}

type SmallCost = Int where 0 <= it <= 5
type SmallLimit = Int where 1 <= it <= 6

test "no plan is cheaper, if requests can be any size" (file: List<Byte>, request_cost: SmallCost) {
  link = Link { request_cost, max_request: file.size + 1 }
  expect planned_cost(file, link) == lowest_cost(file, link)
}

test "no plan for two gaps is cheaper, however small requests have to be" {
  file = drawn(".".repeat(each(1..8)) + "f".repeat(each(1..5)) + ".".repeat(each(1..13)))
  link = Link { request_cost: each(1, 3, 9), max_request: each(1..7) }
  expect planned_cost(file, link) == lowest_cost(file, link)
}

test "a plan that joins gaps is cheaper than one that doesn't" (
  file: List<Byte>,
  request_cost: SmallCost,
  max_request: SmallLimit,
) {
  link = Link { request_cost, max_request }
  gaps = file.split_where(byte => byte != :missing).map(gap => gap.size)
  cost_apart = gaps.sum(gap => gap + gap.ceil_div(max_request) * request_cost)
  if requests_for(file, link).sum(request => request.size()) > gaps.sum() {
    expect planned_cost(file, link) < cost_apart
  } else {
    expect planned_cost(file, link) == cost_apart
  }
}
