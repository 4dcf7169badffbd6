// Reads a formula from plain notation.
//
// The teacher's parentheses are kept, even redundant ones, since they may be the point of an
// exercise. Only a pair whose job is taken over by a bar, a root or a raised or lowered position
// is dropped.
import ./derivatives
import ./formula { Atom, Formula, Level, Link }
import ./tokens { Mistake, Symbol, Token }

// A formula can be as deep as it is long, and every walk over one recurses. This keeps them all
// well within the stack.
pub const max_symbols = 2000

const letter_d: Atom = :variable('d')

type Parser {
  tokens: [Token],
  // Which of the two Trees this makes.
  is_for_search: Bool,
  position: Size = 0,
  // Parentheses that open here are searched as a letter's, which may have a subscript and primes.
  letter_end: Size? = none,
  // A | after an operand closes an absolute value, and doesn't open one.
  is_in_bars: Bool = false,
  // f and g don't take the parentheses after them, as in log_g(x), sin^f(x) and d/df(y).
  is_in_name: Bool = false,
}

// A formula is read into two trees. f and g may be shown as functions, but for a search no letter
// differs from another. And sin^2 x is shown as it's written, but searched as sin(x)^2. A
// derivative before a * is shown as one factor, but searched as several.
pub data Trees { shown: Formula, searched: Formula }

pub fn parse(text: Str) -> Trees {
  found = tokens.split(text)
  if found.get(max_symbols) is some(extra) and extra.symbol != :end {
    fail Mistake {
      message: "a formula can have at most {max_symbols} symbols",
      offset: extra.offset,
    }
  }

  // The search's tree comes first, so that sin f(x) is refused just as sin h(x) is.
  Trees {
    searched: parse_tokens(found, is_for_search: true),
    shown: parse_tokens(found, is_for_search: false),
  }
}

fn parse_tokens(found: [Token], is_for_search: Bool) -> Formula {
  var parser = Parser { tokens: found, is_for_search }
  whole = parser.list()
  if parser.next() is :close(_) { fail parser.mistake("this closes nothing") }
  if parser.next() != :end { fail parser.mistake("this symbol doesn't belong here") }
  whole
}

fn Parser.next(self) -> Symbol { @tokens[@position].symbol }

fn Parser.mistake(self, message: Str) -> Mistake {
  Mistake { message, offset: @tokens[@position].offset }
}

fn Parser.two_ways(self, one: Str, other: Str) -> Mistake {
  @mistake("this can be read two ways: write it like {one} or like {other}")
}

fn Parser.eat(edit self, symbol: Symbol) -> Bool {
  if @next() != symbol { return false }
  @position += 1
  true
}

fn Parser.eat_link(edit self, level: Level) -> Link? {
  :link(link) = @next() else return none
  if link.level != level { return none }
  @position += 1
  link
}

// Reads any signs, and then what they apply to.
fn Parser.signed(edit self, operand: fn(edit Parser) -> Formula fails Mistake) -> Formula {
  var signs = List<formula.Sign>()
  while @next() is :sign(sign) {
    signs.push(sign)
    @position += 1
  }

  var part = operand(edit self)
  for sign in reverse signs { part = :signed(sign, part) }
  part
}

fn Parser.list(edit self) -> Formula {
  first = @relation()
  link = @eat_link(:list) else return first
  :chain(link, first, @list())
}

fn Parser.relation(edit self) -> Formula {
  first = @sum(is_after_plus: false)
  link = @eat_link(:relation) else return first
  :chain(link, first, @relation())
}

fn Parser.sum(edit self, is_after_plus: Bool) -> Formula {
  var first = @signed((edit parser) => parser.product())
  if is_after_plus { first = without_bare_sign(first) }
  if @next() is not :sign(_) { return first }

  has_plus = @eat(:sign(:plus))
  :chain(:plus, first, @sum(is_after_plus: has_plus))
}

fn Parser.product(edit self) -> Formula {
  var first = @quotient()
  while @eat(:divide) {
    offset = @tokens[@position].offset
    first = divided(first, @quotient(), offset)
  }

  link = @eat_link(:product) else return first
  rest = @product()
  @multiplied(first, link, rest)
}

// Makes 2x * y one chain of three factors, as 2xy is. But a derivative is shown as one factor.
fn Parser.multiplied(self, left: Formula, link: Link, take right: Formula) -> Formula {
  stays_whole = not @is_for_search and derivatives.ends_at(left, link)
  if left is :chain(inner, first, rest) and inner.level == :product and not stays_whole {
    return :chain(inner, first, @multiplied(rest, link, right))
  }

  :chain(link, without_bare_sign(left), without_bare_sign(right))
}

// 5 + -3 and 5 * -3 are read as if she had written 5 + (-3) and 5 * (-3).
fn without_bare_sign(take part: Formula) -> Formula {
  if part is :signed(_, _) { :wrapped(:parentheses, part) } else { part }
}

// Factors that stand side by side bind tighter than a slash, as in -b/2a, dy/dx and P(x)/Q(x).
fn Parser.quotient(edit self) -> Formula {
  var part = @signed((edit parser) => parser.factors())
  while @eat(:slash) {
    offset = @tokens[@position].offset
    below = @signed((edit parser) => parser.factors())

    // Among those factors, only d/dx can be a fraction without parentheses.
    if has_bare_fraction(below) {
      fail Mistake {
        message: "this can be read two ways: write it like (1/x) d/dx y or like 1/(x d/dx y)",
        offset,
      }
    }

    part = divided(part, below, offset)
  }

  part
}

// `offset` is where `below` starts.
fn divided(take above: Formula, take below: Formula, offset: Size) -> Formula {
  if may_be_coefficient(above, below) {
    fail Mistake {
      message: "this can be read two ways: write it like (1/2)x or like 1/(2x)",
      offset,
    }
  }

  fraction(above, below)
}

// People write 1/2x and n/2(a+b) for either reading, so neither is guessed.
fn may_be_coefficient(above: Formula, below: Formula) -> Bool {
  if above is :signed(_, operand) { return may_be_coefficient(operand, below) }
  :chain(_, :atom(:number(_)), rest) = below else return false
  above is :atom(:number(_)) or starts_with_group(rest)
}

fn starts_with_group(part: Formula) -> Bool {
  match part {
    :chain(_, first, _) | :pair(:power, first, _) => starts_with_group(first)
    else => part.is_group()
  }
}

fn has_bare_fraction(factors: Formula) -> Bool {
  match factors {
    :signed(_, operand) => has_bare_fraction(operand)
    :chain(_, first, rest) => has_bare_fraction(first) or has_bare_fraction(rest)
    else => factors is :pair(:fraction, _, _)
  }
}

// An argument without parentheses ends at the next function, group or derivative, as in
// sin 2x cos x.
fn Parser.factors(edit self, is_bare_argument: Bool = false) -> Formula {
  if @is_at_derivative() { return @derivative() }

  first = @factor()
  if @is_at_derivative() {
    // dd/dt is the derivative of d, as dy/dt is of y.
    if first == :atom(letter_d) { return :chain(:beside, first, @factor()) }
    if is_bare_argument { return first }
  }

  if @next() is :atom(:number(_)) { fail @mistake("put +, * or ^ before this number") }
  if is_bare_argument and @next() is :atom(:function(_)) | :open(_) { return first }
  link = @implied_link(first) else return first
  :chain(link, first, @factors(is_bare_argument))
}

// Returns none unless another factor starts here.
fn Parser.implied_link(self, before: Formula) -> Link? {
  match @next() {
    :atom(_) | :open(_) | :prefix(_) => :beside
    :bar if not @is_in_bars => :beside
    :cube_root | :any_root => derivatives.link_before_index(before)
    else => none
  }
}

// Looks for d/dx, with any letter for x, or for d^n/dx^n, with the same order twice.
fn Parser.is_at_derivative(self) -> Bool {
  if @next() != :atom(letter_d) { return false }

  slash = @end_of_script(:caret, @position + 1)
  middle = @tokens[slash..].first_items(3).map(token => token.symbol)
  if middle is not [:slash, :atom(:variable('d')), :atom(:variable(_))] { return false }

  name_end = @end_of_script(:underscore, slash + 3)
  @symbols(@position + 1, slash) == @symbols(name_end, @end_of_script(:caret, name_end))
}

fn Parser.symbols(self, start: Size, end: Size) -> List<Symbol> {
  @tokens[start..end].map(token => token.symbol)
}

// If `marker` is at `start`, skips it and the one symbol or group that it raises or lowers.
fn Parser.end_of_script(self, marker: Symbol, start: Size) -> Size {
  if @tokens[start].symbol == marker { @end_of_group(start + 1) } else { start }
}

// Skips one symbol, and if that opens a group, the rest of the group.
fn Parser.end_of_group(self, start: Size) -> Size {
  var position = start, depth = 0
  while @tokens[position].symbol != :end {
    if @tokens[position].symbol is :open(_) { depth += 1 }
    if @tokens[position].symbol is :close(_) { depth -= 1 }
    position += 1
    if depth <= 0 { break }
  }

  position
}

// Reads d/dx and what stands beside it. That's a whole quotient, so that d/dx 1/x isn't (d/dx 1)/x.
fn Parser.derivative(edit self) -> Formula {
  was_in_name = replace(edit @is_in_name, true)
  above = @factor()
  @position += 2  // the slash and the d after it
  operator = fraction(above, :chain(:beside, :atom(letter_d), @factor()))
  @is_in_name = was_in_name
  @letter_end = none

  link = @implied_link(operator) else return operator
  :chain(link, operator, @quotient())
}

fn Parser.factor(edit self) -> Formula {
  var base = @primary()
  loop {
    if @next() is :suffix(suffix) {
      @position += 1
      base = :wrapped(suffix, base)
    } else if @next() == :caret {
      base = @with_exponent(base)
    } else {
      return base
    }
  }
}

fn Parser.with_exponent(edit self, take base: Formula) -> Formula {
  has_raised_digits = @tokens[@position].is_implied
  if not @eat(:caret) { return base }
  if has_raised_digits { return :pair(:power, base, @primary()) }
  :pair(:power, base, unwrapped(@signed((edit parser) => parser.factor())))
}

fn Parser.with_subscript(edit self, take name: Formula) -> Formula {
  if not @eat(:underscore) { return name }
  :pair(:subscript, name, unwrapped(@primary()))
}

fn Parser.primary(edit self) -> Formula {
  missing = @mistake("a number, a letter or ( is missing here")
  symbol = @next()
  is_after_letter = @letter_end == @position
  @position += 1
  match symbol {
    :atom(:variable(letter)) => @variable(letter)
    :atom(:function(name)) => @call(name)
    :atom(atom) => :atom(atom)
    :open(:parentheses) if is_after_letter =>
      :wrapped(:after_letter, @enclosed(:close(:parentheses)))
    :open(wrapper) => :wrapped(wrapper, @enclosed(:close(wrapper)))
    :bar => :wrapped(:bars, @enclosed(:bar))
    :prefix(wrapper) => :wrapped(wrapper, @prefix_operand())
    :cube_root => :pair(:root, :atom(:number("3")), @prefix_operand())
    :any_root => @indexed_root()
    else => fail missing
  }
}

fn Parser.variable(edit self, letter: Char) -> Formula {
  var name = @labeled(:variable(letter))
  while @eat(:suffix(:prime)) { name = :wrapped(:prime, name) }
  @letter_end = @position
  if @is_in_name or @is_for_search { return name }

  if letter is not 'f' | 'g' or @next() != :open(:parentheses) { return name }

  // A call would put the g of mg(h - 1)^2 under the power too.
  if @tokens[@end_of_group(@position)].symbol is :caret | :suffix(:factorial) { return name }

  @position += 1
  :pair(:call, name, @enclosed(:close(:parentheses)))
}

// Reads any subscript of a letter. It's only a label, so the primes in y_p'' and the parentheses in
// v_f(t) are no part of it.
fn Parser.labeled(edit self, name: Atom) -> Formula {
  if name is not :variable(_) or not @eat(:underscore) { return :atom(name) }
  :atom(label) = @next() else return :pair(:subscript, :atom(name), unwrapped(@primary()))
  @position += 1
  :pair(:subscript, :atom(name), @labeled(label))
}

fn Parser.call(edit self, name: Str) -> Formula {
  was_in_name = replace(edit @is_in_name, true)
  function: Formula = :atom(:function(name))
  lowered = if name == "log" { @with_base(function) } else { @with_subscript(function) }
  head = @with_exponent(lowered)
  @is_in_name = was_in_name
  head_ends_in_letter = @letter_end == @position
  @letter_end = none

  argument = @argument(name)
  if @is_for_search and head is :pair(:power, base, exponent) {
    // Whatever comes next stands after the exponent, as it does in sin(x)^n.
    @letter_end = if head_ends_in_letter { @position } else { none }
    return :pair(:power, :pair(:call, base, argument), exponent)
  }

  :pair(:call, head, argument)
}

fn Parser.argument(edit self, name: Str) -> Formula {
  if @next() is :open(_) { return unwrapped(@primary()) }

  starts_with_bar = @next() == :bar
  bare = @signed((edit parser) => parser.factors(is_bare_argument: true))
  if starts_with_bar and bare is :wrapped(:bars, _) { return bare }

  // People write sin x/2 and sin a(x + 1) for either reading, so neither is guessed.
  if @is_at_division_by_number() { fail @two_ways("{name}(x/2)", "{name}(x)/2") }
  if @next() is :open(_) { fail @two_ways("{name}(a(x + 1))", "{name}(a) * (x + 1)") }
  bare
}

fn Parser.is_at_division_by_number(self) -> Bool {
  @next() is :slash | :divide
    and @tokens[@position + 1..].first_where(token => token.symbol is not :sign(_)) is some(below)
    and below.symbol is :atom(:number(_) | :number_blank)
}

// Calculators write log_10(x) as log10(x), with no spaces.
fn Parser.with_base(edit self, take log: Formula) -> Formula {
  :atom(atom) = @next() else return @with_subscript(log)
  if atom is :function(_) { return log }

  is_number = atom is :number(_) | :number_blank
  touches_log = not @tokens[@position].is_after_space
  after = @tokens[@position + 1]
  if is_number
      and touches_log
      and after.symbol == :open(:parentheses)
      and not after.is_after_space {
    @position += 1
    return :pair(:subscript, log, :atom(atom))
  }

  if (is_number and after.symbol is :open(_))
      or (touches_log and @may_start_argument(@position + 1, is_after_number: is_number)) {
    base = atom.spelling()
    fail @two_ways("log_{base}(x)", "log({base}x)")
  }

  log
}

// Says whether log10 may have its argument here, as in log10 x and log10^2(x), but not in log10x.
fn Parser.may_start_argument(self, position: Size, is_after_number: Bool) -> Bool {
  token = @tokens[position]
  match token.symbol {
    :open(_) => true
    :atom(:function(_)) => is_after_number  // logx logy is a product.
    :bar => not @is_in_bars
    :atom(_) | :prefix(_) | :cube_root | :any_root => token.is_after_space
    :caret | :underscore => {
      start = if @tokens[position + 1].symbol is :sign(_) { position + 2 } else { position + 1 }
      @tokens[start].symbol is :atom(_) | :open(_)
        and @may_start_argument(@end_of_group(start), is_after_number)
    }
    else => false
  }
}

fn Parser.prefix_operand(edit self) -> Formula {
  if @next() is :open(_) {
    unwrapped(@primary())
  } else {
    @signed((edit parser) => parser.factor())
  }
}

fn Parser.indexed_root(edit self) -> Formula {
  misshapen = @mistake("write a root as root(n, x)")
  :wrapped(:parentheses, :chain(:comma, index, under)) = @primary() else fail misshapen
  if under is :chain(:comma, _, _) { fail misshapen }
  :pair(:root, index, under)
}

fn Parser.enclosed(edit self, closer: Symbol) -> Formula {
  was_in_bars = replace(edit @is_in_bars, closer == :bar)
  was_in_name = replace(edit @is_in_name, false)
  inner = @list()
  @is_in_bars = was_in_bars
  @is_in_name = was_in_name
  if @eat(closer) { return inner }

  spelling = match closer {
    :bar => "|"
    :close(:brackets) => "]"
    else => ")"
  }

  fail @mistake("a {spelling} is missing here")
}

fn fraction(take above: Formula, take below: Formula) -> Formula {
  :pair(:fraction, unwrapped(above), unwrapped(below))
}

fn unwrapped(take part: Formula) -> Formula {
  if part is :wrapped(:parentheses, inner) { inner } else { part }
}
