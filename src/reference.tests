// A second, plain reader of the notation, to compare the real one with. It reads brackets by
// recursion and lengths as whole millimetres, and it calls none of the program's code.

// A range of bytes in the job.
pub data Where { start: Int, end: Int }

pub type Step = bay(millimetres: Int, lowest: Int, top: Int) | left | right | close

// The steps have every repeat written out, and each has the place where it was written.
pub data Reading {
  width: Int,
  lift_height: Int,
  stock: (List<Int>, Where)?,
  steps: List<(Step, Where)>,
}

data Word { text: Text, place: Where }

fn is_numeric(c: Char) -> Bool { c is '0'..='9' | '.' }

fn is_wordy(c: Char) -> Bool { c is 'a'..='z' | '-' }

// The last is always an empty word, just after the one before it.
fn words_of(job: Str) -> List<Word> {
  var words = List<Word>(), offset = 0, is_in_comment = false
  for written in job.chars {
    c = written.lower_ascii()
    place = Where { start: offset, end: offset + c.utf8_size() }
    offset = place.end
    if "\n\r\u{b}\u{c}\u{85}\u{2028}\u{2029}".chars.has(c) { is_in_comment = false }
    if c == '#' { is_in_comment = true }
    if is_in_comment or " \t\r\n".chars.has(c) { continue }

    if edit words.last() is some(word)
        and word.place.end == place.start
        and continues(word.text, c) {
      word.text.push_char(c)
      word.place.end = place.end
    } else {
      words.push(Word { text: "{c}", place })
    }
  }

  end = words.last()?.place.end else 0
  words + [Word { text: "", place: Where { start: end, end } }]
}

fn continues(word: Str, c: Char) -> Bool {
  first = word.char_list()[0]
  (is_numeric(first) and is_numeric(c)) or (first is 'a'..='z' and is_wordy(c))
}

type Reader { words: List<Word>, at: Int = 0, steps: List<(Step, Where)> = [] }

fn Reader.peek(self) -> Word { @words[min(@at, @words.size - 1)] }

fn Reader.next(edit self) -> Word {
  word = @peek()
  @at += 1
  word
}

// The word that a setting, a stock's list, `@` or `-` needs next, unless that's written as the
// start of another step.
fn Reader.value(edit self) -> Word {
  gap_start = @words[@at - 1].place.end
  word = @next()
  starts_a_step = @peek().text is "@" | "x" and @peek().place.start == word.place.end
  if starts_a_step and word.place.start > gap_start { fail word.place }
  word
}

fn Word.is_number(self) -> Bool { not @text.is_empty() and @text.chars.all(is_numeric) }

fn Word.count(self) -> Int {
  number = @text.to_int() else fail @place
  if number < 1 { fail @place }
  number
}

fn Word.lift(self) -> Int {
  if @count() > 1000 { fail @place }
  @count()
}

fn Word.millimetres(self) -> Int {
  (whole, fraction) = @text.cut('.')
  decimals = (fraction else "").pad_end(3, '0')
  if not @is_number() or decimals[3..].chars.any(c => c != '0') { fail @place }
  number = "{whole}{decimals[..3]}".to_int() else fail @place
  if number < 50 or number > 6400 { fail @place }
  number
}

fn Reader.stock_lengths(edit self) -> List<Int> {
  bracket = @next()
  if bracket.text != "(" { fail bracket.place }

  var lengths: List<Int> = [@value().millimetres()]
  while @peek().text != ")" {
    word = @value()
    lengths.push(word.millimetres())
    if lengths.size > 20 or Set.of(lengths).size < lengths.size { fail word.place }
  }

  @at += 1
  lengths
}

// Fails with the place of the job's mistake.
pub fn read(job: Str) -> Reading {
  var reader = Reader { words: words_of(job) }, settings = Map<Text, Int>()
  var stock: (List<Int>, Where)? = none
  while reader.peek().text is "width" | "lift-height" | "stock" {
    name = reader.next()
    if settings.has(name.text) or (name.text == "stock" and stock is not none) { fail name.place }
    if name.text == "stock" {
      stock = (reader.stock_lengths(), name.place)
    } else {
      settings[name.text] = reader.value().millimetres()
    }
  }

  reader.read_steps()
  last = reader.next()
  if reader.steps.is_empty() or last.text == ")" { fail last.place }
  if reader.peek().text != "" { fail reader.peek().place }
  if last.text == "close" { reader.steps.push((:close, last.place)) }

  steps = reader.steps
  for index, (step, place) in steps {
    follows_a_bay = index > 0 and steps[index - 1].0 is :bay(_, _, _)
    if step is :left | :right and (not follows_a_bay or index == steps.size - 1) { fail place }
  }

  width = settings.get("width") else 1200
  Reading { width, lift_height: settings.get("lift-height") else 2000, stock, steps }
}

fn Reader.read_steps(edit self) fails Where {
  while @peek().text is not "" | ")" | "close" {
    word = @next()
    if word.text == "l" {
      @steps.push((:left, word.place))
    } else if word.text == "r" {
      @steps.push((:right, word.place))
    } else if word.is_number() and @peek().text == "x" {
      @at += 1
      @read_repeat(word)
    } else {
      @read_bay(word)
    }

    if @steps.size > 100_000 { fail word.place }
  }
}

fn Reader.read_repeat(edit self, count: Word) fails Where {
  times = count.count()
  before = @steps.size
  first = @next()
  if first.text == "(" {
    @read_steps()
    if @next().text != ")" or @steps.size == before { fail first.place }
  } else {
    @read_bay(first)
  }

  once = @steps.split_off(before)
  if times > 100_000 or before + times * once.size > 100_000 { fail count.place }
  for _ in 0..times { @steps.extend(once) }
}

fn Reader.read_bay(edit self, length: Word) {
  if not length.is_number() { fail length.place }
  sign = @next()
  if sign.text != "@" {
    fail if sign.text != "" and sign.place.start == length.place.end {
      sign.place
    } else {
      length.place
    }
  }

  millimetres = length.millimetres()
  first = @value()
  var lowest = 1, top = first.lift(), end = first.place.end
  if @peek().text == "-" {
    @at += 1
    second = @value()
    lowest = top
    top = second.lift()
    end = second.place.end
    if lowest > top { fail first.place }
  }

  @steps.push((:bay(millimetres, lowest, top), Where { start: length.place.start, end }))
}
