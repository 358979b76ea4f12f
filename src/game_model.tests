// The game as README.md describes it, in plain lists. game.tests plays it beside
// the real one.
import ./standings { Counted, Row }

pub type Player = ann | bo | cy

// Each lettuce is a plant of its own, known by the turn in which it was planted, and the oldest
// come first.
pub data Gardener {
  lettuces: List<Int>,
  seeds: Int = 60,
  lost: Int = 0,
  is_fenced: Bool = false,
  may_gather: Bool = true,
  names_asked: Int = 0,      // since the last night
  nights_away: Int? = none,  // since their last move
  conceded_on: Set<Moment> = Set(),
}

fn Gardener.come_back(edit self) {
  @lost = 0
  @nights_away = 0
  @conceded_on = Set()
}

// Moves are made at nightfall here, so tonight is 24 or 48 hours after one, or else too late.
pub fn Gardener.is_resting(self) -> Bool { @nights_away is not some(0 | 1) }

pub data Sent {
  turn: Int,
  raider: Player,
  defender: Player,
  snails: Int,
  bed: Gardener,
  due_at: Moment,
}

pub data Model {
  gardeners: List<Gardener>,
  names: Map<Text, Text>,  // what each player is called now
  turn: Int = 0,
  now: Moment = Moment.epoch(),
  pending: List<Sent> = [],
  counted: List<Counted> = [],
  final_names: Map<Moment, Map<Text, Text>> = Map(),  // by Monday, as each week became final
}

// The game begins on Thursday, January 1, 1970, and runs for at most 40 nights.
pub const mondays = List.filled_by(7, n => Moment.epoch() + (7 * n - 3) * 24h)

pub fn Model.new(lettuces: Int) -> Model {
  var gardener = Gardener { lettuces: List.filled(lettuces, -1) }
  if lettuces < 12 { gardener.come_back() }  // Thinning a bed takes moves.
  Model {
    gardeners: List.filled(3, gardener),
    names: Map.of(Player.all, it => (Text(it.name), Text(it.name))),
  }
}

// Returns whether the raid is allowed.
pub fn Model.raid(edit self, raider: Player, defender: Player, snails: Int) -> Bool {
  if raider == defender or @pending.any(it => (it.raider, it.defender) == (raider, defender)) {
    return false
  }

  bed = @gardeners[Int(defender)]
  @pending.push(Sent { turn: @turn, raider, defender, snails, bed, due_at: @now + 24h })
  @gardeners[Int(raider)].come_back()
  true
}

pub fn Model.plant(edit self, player: Player, count: Int) {
  edit own = @gardeners[Int(player)]
  if own.lettuces.size + count > 12 or own.seeds < 4 * count { return }
  own.lettuces += List.filled(count, @turn)
  own.seeds -= 4 * count
  own.come_back()
}

// Puts up three strips of copper, or takes them down.
pub fn Model.toggle_fence(edit self, player: Player) {
  edit own = @gardeners[Int(player)]
  price = if own.is_fenced { 0 } else { 9 }
  if own.seeds < price { return }
  own.is_fenced = not own.is_fenced
  own.seeds -= price
  own.come_back()
}

pub fn Model.tend(edit self, player: Player) {
  edit own = @gardeners[Int(player)]
  if own.may_gather { own.seeds += own.lettuces.size }
  own.may_gather = false
  own.come_back()
}

// Returns whether the change is allowed.
pub fn Model.rename(edit self, player: Player, wanted: Str) -> Bool {
  if wanted == @names[player.name] { return true }
  edit own = @gardeners[Int(player)]
  own.names_asked += 1
  if own.names_asked > 3 { return false }
  @names[player.name] = wanted
  true
}

pub fn Model.pass_a_night(edit self) {
  @now += 24h
  for edit gardener in @gardeners {
    gardener.may_gather = true
    gardener.names_asked = 0
    gardener.nights_away = gardener.nights_away.map(nights => nights + 1)
  }
}

pub fn Model.overdue_for(self, player: Player) -> List<Sent> {
  @pending.filter(it => @now >= it.due_at and [it.raider, it.defender].has(player))
}

// Settles the raid that was sent first to this bed, and returns it.
pub fn Model.settle_next(edit self, defender: Player) -> Sent {
  sent = @pending.remove(@pending.find_where(it => it.defender == defender) else panic("it waits"))
  arrivals = if sent.bed.is_fenced { max(sent.snails - 3, 0) } else { sent.snails }
  @gardeners[Int(sent.raider)].seeds += 2 + arrivals
  edit victim = @gardeners[Int(defender)]
  victim.seeds += 2 + sent.snails - arrivals
  if not sent.bed.is_resting() {
    (raider, night) = (sent.raider.name, sent.due_at)
    @counted.push(Counted { raider, defender: defender.name, night, points: arrivals })
    victim.conceded_on.add(night)
    expect victim.conceded_on.size <= 2
  }

  for _ in 0..arrivals {
    if victim.lost == 5 { break }
    meal = victim.lettuces.find_where(planted_in => planted_in < sent.turn) else break
    _ = victim.lettuces.remove(meal)
    victim.lost += 1
  }

  sent
}

// A week that has become final keeps the names that its players have now.
pub fn Model.end_turn(edit self) {
  for monday in mondays {
    if @is_final(monday) and not @final_names.has(monday) { @final_names[monday] = @names }
  }

  @turn += 1
}

pub fn Model.is_final(self, monday: Moment) -> Bool {
  ends = monday + 7 * 24h
  @now >= ends and not @pending.any(it => monday <= it.due_at < ends and not it.bed.is_resting())
}

fn Model.name_in(self, monday: Moment, player: Str) -> Text {
  (@final_names.get(monday) else @names)[player]
}

// standings.tests has the model of a table. This is about which raids are in it, and what its
// players are called.
pub fn Model.table(self, monday: Moment) -> List<Row> {
  raids = @counted.filter(it => monday <= it.night < monday + 7 * 24h).map(it => {
    Counted { ..it, raider: @name_in(monday, it.raider), defender: @name_in(monday, it.defender) }
  })

  standings.table_of(standings.totals_of(raids))
}

pub fn Model.rosettes(self, player: Player) -> Int {
  mondays.count(monday => {
    @is_final(monday)
      and @table(monday).any(row => row.rank == 1 and row.name == @name_in(monday, player.name))
  })
}
