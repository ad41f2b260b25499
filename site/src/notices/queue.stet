// Makes bulletins wait their turn, so that no notice is pushed out before it can be read. Times are
// in milliseconds.

// `full` is for a notice of its own, and `brief` for one that's shared.
pub data Bulletin { full: Text, brief: Text }

data Waiting { bulletin: Bulletin, due: Int }

// A notice has to stay for three seconds and come within ten. These leave time for the half second
// between the crier's looks, and for a busy page.
const least_stay = 3500
const most_wait = 8500

// How many of the notices that show are being kept by the pointer or the focus.
pub type Kept = Int where 0 <= it <= 2

// Three notices show at once, and a fourth replaces the oldest that isn't being kept. `shown` has
// the times of the last three, oldest first.
pub type NoticeQueue { waiting: List<Waiting> = [], shown: [Int; 3] = [-least_stay; 3] }

pub fn NoticeQueue.new() -> NoticeQueue { NoticeQueue {} }

pub fn NoticeQueue.add(edit self, take bulletin: Bulletin, now: Int) {
  @waiting.push(Waiting { bulletin, due: now + most_wait })
}

// The words of a notice to show now. Call this until there are none.
pub fn NoticeQueue.next(edit self, now: Int, kept: Kept) -> Text? {
  told = @take_next(now, kept)
  if told.is_empty() { return none }
  if told is [only] { return only.bulletin.full }
  told.map(item => item.bulletin.brief).join(" ")
}

fn NoticeQueue.has_room(self, now: Int, kept: Kept) -> Bool { now - @shown[kept] >= least_stay }

fn NoticeQueue.take_next(edit self, now: Int, kept: Kept) -> List<Waiting> {
  // Each bulletin is told once, in order, and as soon as the notice that it may replace has had its
  // time.
  claim result + @waiting == old @waiting
  claim result.is_empty() == ((old @waiting).is_empty() or now - (old @shown)[kept] < 3500)
  claim @shown
    == if result.is_empty() { old @shown } else { [(old @shown)[1], (old @shown)[2], now] }

  // The last notice that there's room for is shared with just those that can't wait for it to have
  // had its time. So the rest can, even if the viewer then keeps the other two.
  claim every at in 1..result.size { not @has_room(now, kept) and result[at].due < now + 3500 }
  claim result.is_empty()
    or @has_room(now, kept)
    or @waiting.first() is not some(item)
    or item.due >= now + 3500

  if @waiting.is_empty() or not @has_room(now, kept) { return [] }
  @shown = [@shown[1], @shown[2], now]
  var count = 1
  if not @has_room(now, kept) {
    while count < @waiting.size and @waiting[count].due < now + least_stay { count += 1 }
  }

  told = @waiting[..count].list()
  @waiting.remove_range(0, count)
  told
}
