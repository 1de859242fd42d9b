// An organ written into an address, so that it can be sent to a friend.
import codec
import ./classics { Classic }
import ./composition { Composition, Speed }
import ./melody { Note, Step }
import ./organ { Organ, could_be_pipes }
import ./puzzle { HeapNumber, Puzzle, is_dealt_again }
import ./tunes { Tune }
import ./words

// This is written for a note that has no pipe. A gap wouldn't do, since a link that's cut short
// leaves one too. It's in lowercase, so neither it nor any part of it is a pipe.
const bare_mark = "bare"

// The value of the address's `truck` parameter, such as "buns.1.OCTAVE.bare.MODEL".
pub fn write(organ: Organ) -> Text {
  "{name_of(organ.puzzle.tune)}.{organ.puzzle.number}.{organ.pipes.map(field_for).join(".")}"
}

fn field_for(pipe: Text) -> Text {
  if pipe == "" { bare_mark } else { pipe }
}

fn pipe_in(field: Str) -> Text {
  if field == bare_mark { "" } else { field }
}

pub fn read(text: Str) -> Organ? {
  // Anyone can write a link.
  claim never panics
  claim terminates
  claim if result is some(opened) { tune_named(text.cut('.').0) == opened.puzzle.tune }

  parts = text.split('.').list()
  tune = try tune_named(try parts.get(0))
  number = try HeapNumber.of(try (try parts.get(1)).to_int())
  Organ.rebuilt(Puzzle(tune, number), parts[2..].map(pipe_in))
}

// A player's own tune is named by the whole of it, with its steps and its title in hex, as in
// "own-fast-05140709-4869". The heap's number comes after that, so a link that's cut short in the
// name has no heap, and can't be taken for another tune.
fn name_of(tune: Tune) -> Text {
  match tune {
    :classic(classic) => classic.name
    :own(own) => "own-{own.speed.name}-{codec.hex(own.steps.map(code_of))}-{codec.hex(own.title)}"
  }
}

fn tune_named(name: Str) -> Tune? {
  if Classic.from_name(name) is some(classic) { return :classic(classic) }
  ["own", speed_name, steps_hex, title_hex] = name.split('-').list() else return none
  speed = try Speed.from_name(speed_name)
  codes = try codec.from_hex(steps_hex)
  title = try codec.from_hex(title_hex)
  if codes.any(code => code > rest_code) { return none }
  :own(Composition(try title.utf8(), speed, codes.map(step_with_code)) catch _ { return none })
}

// The codes below these are the notes, from low to high.
const hold_code = 20
const rest_code = 21

fn code_of(step: Step) -> u8 {
  match step {
    :note(note) => u8(Int(note))
    :hold => hold_code
    :rest => rest_code
  }
}

fn step_with_code(code: u8) -> Step {
  match code {
    links.hold_code => :hold
    links.rest_code => :rest
    else => :note(Note.all[code])
  }
}

// A link is damaged if it has no truck, or leaves a note without a pipe and doesn't mark it as
// bare.
pub fn is_damaged(text: Str) -> Bool {
  claim never panics
  claim terminates

  opened = read(text) else return true
  parts = text.split('.').list()
  opened.bare_stands().any(stand => parts.get(stand + 2) != bare_mark)
}

proof fn a_name_reads_back(tune: Tune) {
  claim tune_named(name_of(tune)) == tune and not name_of(tune).bytes.has('.')

  if tune is :own(own) {
    spec codes = own.steps.map(code_of)
    spec speed = own.speed.name.bytes
    spec steps = codec.hex(codes).bytes
    spec title = codec.hex(own.title).bytes
    prove codes.map(step_with_code) == own.steps

    // No field has a dash in it, so the name comes apart just where it was joined.
    codec.hex_digits_match_bytes(codes)
    codec.hex_digits_match_bytes(own.title.bytes)
    prove not speed.has('-') and not steps.has('-') and not title.has('-')
    parts_join(steps, '-', title)
    parts_join(speed, '-', steps + ['-'] + title)
    parts_join("own".bytes, '-', speed + ['-'] + steps + ['-'] + title)
    prove name_of(tune).bytes.parts('-') == ["own".bytes, speed, steps, title]
    prove Classic.from_name(name_of(tune)) is none
  }
}

// No part has a dot in it, so a link comes apart just where it was joined.
proof fn a_link_comes_apart(organ: Organ) {
  spec name = name_of(organ.puzzle.tune).bytes
  spec number = signed_decimal(organ.puzzle.number)
  spec parts = write(organ).bytes.parts('.')
  claim parts.size == max(1, organ.pipes.size) + 2 and parts[0] == name and parts[1] == number
  claim every stand, pipe in organ.pipes { parts[stand + 2] == field_for(pipe).bytes }

  spec fields = organ.pipes.map(field_for)
  spec joined = fields.join(".")
  a_name_reads_back(organ.puzzle.tune)
  prove not number.has('.')
  prove every field in fields { not field.bytes.has('.') }
  parts_join(number, '.', joined)
  parts_join(name, '.', number + ['.'] + joined)
  prove parts == [name, number] + joined.parts('.')
}

// A friend who opens the link gets the same tune, the same heap and the same pipes.
pub proof fn a_link_reads_back(organ: Organ) {
  claim read(write(organ)) is some(opened)
    and opened.puzzle == organ.puzzle
    and opened.pipes == organ.pipes

  // The link's number deals the same heap again, and that has the pieces for these pipes.
  is_dealt_again(organ.puzzle)
  prove could_be_pipes(organ.puzzle, organ.pipes)

  a_name_reads_back(organ.puzzle.tune)
  a_link_comes_apart(organ)
  prove every pipe in organ.pipes { pipe_in(field_for(pipe)) == pipe }
  if not organ.pipes.is_empty() {
    spec fields = write(organ).split('.').list()[2..]
    prove every stand, pipe in organ.pipes { pipe_in(fields[stand]) == pipe }
    prove fields.map(pipe_in) == organ.pipes
  }
}

// A link gives away nothing else, such as the pieces on the bench.
pub proof fn a_link_has_only_the_truck(one: Organ, other: Organ) {
  require one.puzzle == other.puzzle and one.pipes == other.pipes
  claim write(one) == write(other)
}

// Nobody is told that a link is damaged if it's just as it was copied, whatever pipes it has.
pub proof fn a_true_link_is_not_damaged(organ: Organ) {
  claim not is_damaged(write(organ))

  a_link_reads_back(organ)
  a_link_comes_apart(organ)
}

// Whatever has happened to a link, each of its notes either has the very word that's written for
// it, or is reported as bare. Unless the link marks it so, that's reported as damage.
pub proof fn no_pipe_is_lost_in_silence(text: Str, stand: Size) {
  claim if read(text) is some(opened) and stand < opened.puzzle.notes.size {
    written = text.bytes.parts('.').get(stand + 2)
    if opened.bare_stands().has(stand) {
      is_damaged(text) or written == bare_mark.bytes
    } else {
      words.is_listed(opened.pipes[stand]) and written == opened.pipes[stand].bytes
    }
  }
}

// However short a link is cut, it never opens as another title, speed or melody.
pub proof fn a_cut_link_has_no_other_tune(organ: Organ, cut: Str) {
  require cut.bytes.is_prefix_of(write(organ).bytes)
  claim if read(cut) is some(opened) { opened.puzzle.tune == organ.puzzle.tune }

  spec name = name_of(organ.puzzle.tune).bytes
  a_name_reads_back(organ.puzzle.tune)
  if cut.size <= name.size {
    parts_one(cut.bytes, '.')
  } else {
    prove cut.bytes == name + ['.'] + cut.bytes[name.size + 1..]
    parts_join(name, '.', cut.bytes[name.size + 1..])
    prove cut.cut('.').0 == name_of(organ.puzzle.tune)
  }
}

// A pipe that's lost by cutting a link short is never passed off as one that wasn't welded yet.
pub proof fn a_cut_link_never_looks_unfinished(organ: Organ, cut: Str, stand: Size) {
  require cut.bytes.is_prefix_of(write(organ).bytes)
  require stand < organ.pipes.size and organ.pipes[stand] != ""
  claim if read(cut) is some(opened) and opened.bare_stands().has(stand) { is_damaged(cut) }

  // What's left of the note's field is the start of its word, and no word starts with the mark.
  a_link_comes_apart(organ)
  cutting_only_shortens_parts(cut.bytes, write(organ).bytes, stand + 2)
  prove not bare_mark.bytes.is_prefix_of(organ.pipes[stand].bytes)
}

proof fn cutting_only_shortens_parts(cut: [u8], whole: [u8], at: Int) {
  require cut.is_prefix_of(whole) and at >= 0
  claim if at < cut.parts('.').size {
    at < whole.parts('.').size and cut.parts('.')[at].is_prefix_of(whole.parts('.')[at])
  }

  // Both have the same first part, and the same holds of what follows it.
  if at > 0 and cut.find('.') is some(dot) {
    cutting_only_shortens_parts(cut[dot + 1..], whole[dot + 1..], at - 1)
  }
}
