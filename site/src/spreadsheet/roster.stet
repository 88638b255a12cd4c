// The instruments that a file's cells can name: those in the records, and those that it brings in.
import ../rules/records { Instrument, InstrumentId, Words }
import ../rules/tags { likeness, tag_key, twin_reason }
import ./cells { misfit }
import ./ids { free_ids }
import ./sheet { Row }

pub type Roster {
  pub readonly new_instruments: List<Instrument>,
  ids_by_key: Map<Text, InstrumentId>,
  holders: Holders,
}

// A file of readings brings in no instruments.
pub fn Roster.for_readings(recorded: [Instrument]) -> Roster { Roster.for_checks(recorded, [], 0) }

pub fn Roster.for_checks(recorded: [Instrument], rows: [Row], first_id: Int) -> Roster {
  var holders = Holders(recorded)
  mentions = rows.filter_map(row => mention_in(row)).filter(it => holders.admit(it))
  new_instruments = with_ids(first_mentions(mentions), recorded, first_id)
  ids_by_key = Map.of(recorded + new_instruments, it => (tag_key(it.tag), it.id))
  Roster { new_instruments, ids_by_key, holders }
}

pub fn Roster.tagged(self, tag: Str) -> InstrumentId? { @ids_by_key.get(tag_key(tag)) }

// This is where a twin is refused, in whichever column it's written.
pub fn Roster.look_up(self, cell: Str) -> InstrumentId {
  if cell.is_empty() { fail misfit("Give the instrument's tag.") }
  match @holders.verdict_on(cell) {
    :held(key, _) => @ids_by_key[key]
    :twin(holder) => fail misfit(holder.reason_against(cell))
    :free => fail misfit("No instrument is tagged {cell}.")
  }
}

// `row` is the one that brings the tag in, unless it's in the records.
data Holder { tag: Text, row: Int? }

fn Holder.reason_against(self, twin: Str) -> Text {
  number = @row else return twin_reason(twin, @tag)
  twin_reason(twin, @tag, opening: "Row {number} brings in")
}

type Holders { by_key: Map<Text, Holder>, by_likeness: Map<Text, Holder> }
type Verdict = held(key: Text, by: Holder) | twin(of: Holder) | free

fn Holders.new(recorded: [Instrument]) -> Holders {
  var holders = Holders { by_key: Map(), by_likeness: Map() }
  for instrument in recorded { holders.add(Holder { tag: instrument.tag, row: none }) }
  holders
}

fn Holders.add(edit self, holder: Holder) {
  @by_key[tag_key(holder.tag)] = holder
  @by_likeness[likeness(holder.tag)] = holder
}

// The key comes first, so that each of two twins in older records can still be named.
fn Holders.verdict_on(self, tag: Str) -> Verdict {
  key = tag_key(tag)
  if @by_key.get(key) is some(holder) { return :held(key, holder) }
  :twin(@by_likeness.get(likeness(tag)) else return :free)
}

// A tag that's free goes to this row. Returns whether the row is about a new instrument.
fn Holders.admit(edit self, mention: Mention) -> Bool {
  match @verdict_on(mention.tag) {
    :held(_, holder) => holder.row is not none
    :twin(_) => false
    :free => {
      @add(Holder { tag: mention.tag, row: mention.row })
      true
    }
  }
}

// What one row says about the instrument that it checks.
data Mention { row: Int, tag: Words, description: Text }

fn mention_in(row: Row) -> Mention? {
  tag = try Words.of(try row.text(:instrument))
  Mention { row: row.number, tag, description: row.text(:description) else "" }
}

// Each tag's first mention, by its key, with the first description that isn't blank.
fn first_mentions(mentions: [Mention]) -> Map<Text, Mention> {
  var firsts = Map<Text, Mention>()
  for mention in mentions {
    edit first = firsts.get_or_insert(tag_key(mention.tag), mention)
    if first.description.is_empty() { first.description = mention.description }
  }

  firsts
}

// Ids go by tag, so that they don't depend on the order of the rows.
fn with_ids(firsts: Map<Text, Mention>, recorded: [Instrument], first_id: Int) -> List<Instrument> {
  free = free_ids(recorded.map(it => Int(it.id)), first_id, firsts.size)
  var ids = Map<Text, InstrumentId>()
  for i, key in firsts.keys().sorted() { ids[key] = InstrumentId(free[i]) }
  firsts.map((key, it) => Instrument { id: ids[key], tag: it.tag, name: it.description })
}
