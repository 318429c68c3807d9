// Turns a chart into a circuit, for running evenings side by side. Its parts are wires, for
// the doors and scenes, and cells, for short lengths of track. Each has a bit for each lane.
import ../chart { Chart }
import ../plan { Index, Mask, bit, each_bit, has }
import ./bars { Bar, bars_at, keep_the_rule }
import ./belt { Cell, Span, Tap, car_tap, party_tap }
import ./glimpse { Givens, Glimpse, Outlook, any_shows, givens, glimpses }
import ./lanes { Lane, Lanes, is_on }
import ./lookahead { Lookahead }
import ./wire { Wire, always, when_moved }

// `cells` is about how many its sensor has.
pub data Door { number: Index, cells: Int, risks: List<Risk> = [] }

// Opening a door would show a reset to a party in this cell, if these wires are all on.
pub data Risk { cell: Cell, resetting: Wire, other_doors: List<Wire> }

// The span has a party that's facing a scene, along this sightline.
pub data Eye { span: Span, line: Wire }

// One cell's worth of the way to a scene's hold, and the range of its early eyes that are there.
pub data Approach { leave: Tap, first_eye: u32, end_eye: u32 }

// A scene.
pub data Prop {
  hold: Tap,
  cue: Tap,
  early_eyes: List<Eye> = [],  // Those of parties that haven't had their turn.
  late_eyes: List<Eye> = [],
  approach: List<Approach> = [],  // It has no gaps, from the first early eye to the last.
}

// Positions in a row. Both ends are included.
data Section { first: Int, last: Int }

// Says which cell keeps track of a glimpse along a section.
data Lookout { section: Section, doors: Mask, cell: u32 }

pub type Wiring {
  pub readonly chart: read Chart,
  pub readonly cells: Int = 0,               // How many there are.
  pub readonly doors: List<Door> = [],       // Only those that the track reaches, in order.
  pub readonly long_lines: List<Mask> = [],  // The doors of each sightline that has several.
  pub readonly props: List<Prop> = [],
  pub readonly givens: List<Givens>,
  pub readonly lookahead: Lookahead,
  lookouts: List<List<Lookout>> = [],  // For each scene.
}
  claim @lookahead.is_for(@chart)

pub fn Wiring.of(chart: Chart) -> Wiring {
  var wiring = Wiring { chart, givens: givens(chart), lookahead: Lookahead.of(chart) }
  outlooks = List.filled_by(chart.posts.size, at => Outlook.at(chart, at, wiring.givens[at]))
  for number in 0..chart.ride.plan.doors.size { wiring.add_door(number) }
  for scene in 0..chart.stagings.size { wiring.add_prop(scene, outlooks) }
  for at in 0..chart.posts.size {
    for glimpse in wiring.glimpses_ahead(at) { _ = wiring.add_line(glimpse.doors) }
  }

  wiring
}

pub fn Wiring.wires(self) -> Int { wire.count(@long_lines) }

fn Wiring.party_tap(self, position: Int) -> Tap { u32(party_tap(@chart.posts.size, position)) }

// Cuts the positions that have a key into sections with one key each. A section is a gap long at
// most, unless its key allows several cells. Then it goes on for as long as the gap stays the same.
fn cut<K: Equal>(gaps: [Int], key: fn(Int) -> K?, is_one_cell: fn(K) -> Bool) -> List<Section> {
  var sections = List<Section>(), first = 0
  while first < gaps.size {
    var last = first
    if key(first) is some(shared) {
      (gap, is_short) = (gaps[first], is_one_cell(shared))
      for next in first + 1..gaps.size {
        fits = next < first + gap or (not is_short and gaps[next] == gap)
        if not fits or key(next) != shared { break }
        last = next
      }

      sections.push(Section { first, last })
    }

    first = last + 1
  }

  sections
}

fn Wiring.new_span(edit self, enter: Tap, leave: Tap, gap: Int) -> Span {
  span = Span { first_cell: u32(@cells), enter, leave, gap: u32(gap) }
  @cells += span.cells().size
  span
}

fn Wiring.add_door(edit self, number: Int) {
  calling = @chart.posts.filter(post => post.calls & bit(number) != 0)
  if calling.is_empty() { return }
  @doors.push(Door {
    number,
    cells: calling.size.ceil_div(calling.sum(post => post.gap) / calling.size),
  })
}

fn Wiring.door(self, number: Int) -> edit Door {
  @doors.first_where(door => door.number == number) else panic("the track reaches this door")
}

fn Wiring.line(self, doors: Mask) -> Wire { wire.line_through(@long_lines, doors) }

fn Wiring.add_line(edit self, doors: Mask) -> Wire {
  if doors.count_ones() > 1 { @long_lines.push_unique(doors) }
  @line(doors)
}

// The doors of each of a scene's glimpses from one position, and whether it takes a turn to get it.
fn sightlines_to(scene: Int, outlook: Outlook) -> List<(Mask, Bool)> {
  var found = List<(Mask, Bool)>()
  for glimpse in outlook.usual {
    if glimpse.scene == scene { found.push((glimpse.doors, false)) }
  }

  for edge in outlook.edges {
    if edge.glimpse.scene == scene and not outlook.usual.has(edge.glimpse) {
      found.push_unique((edge.glimpse.doors, true))
    }
  }

  found
}

fn Wiring.add_prop(edit self, scene: Int, outlooks: [Outlook]) {
  staging = @chart.stagings[scene]
  var prop = Prop { hold: @party_tap(staging.hold), cue: @party_tap(staging.cue - 1) }

  var lookouts = List<Lookout>()
  shows = outlooks.map(outlook => not sightlines_to(scene, outlook).is_empty())
  early = shows[..=staging.hold]
  (from, to) = (early.find(true) else 0, early.find_last_where(shown => shown) else -1)
  sections = cut(
    @chart.track.gaps,
    at => if shows[at] or from <= at <= to {
      (at <= to, sightlines_to(scene, outlooks[at]))
    } else {
      none
    },
    ((is_early, lines)) => is_early or lines.any(((_, takes_turn)) => takes_turn),
  )

  for section in sections {
    var eyes = List<Eye>()
    (leave, gap) = (@party_tap(section.last), @chart.track.gaps[section.first])
    for (doors, takes_turn) in sightlines_to(scene, outlooks[section.first]) {
      // A party that only gets a glimpse by turning is put in the cell by its stop.
      span = @new_span(if takes_turn { leave } else { @party_tap(section.first - 1) }, leave, gap)
      eyes.push(Eye { span, line: @add_line(doors) })
      for index, cell in span.cells() {
        first = section.first + index * gap
        part = Section { first, last: min(first + gap - 1, section.last) }
        lookouts.push(Lookout { section: part, doors, cell: cell.number })
        @add_risks(cell, wire.resetting(scene), doors)
      }
    }

    if section.last <= to {
      first_eye = u32(prop.early_eyes.size)
      prop.early_eyes.append(eyes)
      prop.approach.push(Approach { leave, first_eye, end_eye: u32(prop.early_eyes.size) })
    } else {
      prop.late_eyes.append(eyes)
    }
  }

  @props.push(prop)
  @lookouts.push(lookouts)
}

// Doors move in order, so each finds those before it as they are after moving.
fn Wiring.add_risks(edit self, cell: Cell, resetting: Wire, doors: Mask) {
  each_bit(doors, door => {
    var other_doors = List<Wire>()
    each_bit(doors & ~bit(door), other => {
      line = wire.ajar(other)
      other_doors.push(if other < door { u32(when_moved(line)) } else { line })
    })

    @door(door).risks.push(Risk { cell, resetting, other_doors })
  })
}

// What riders would see if they went on. At a scene's hold, they'd be stopped before it mattered.
pub fn Wiring.glimpses_ahead(self, at: Int) -> List<Glimpse> {
  claim 0 <= at < @givens.size
    and 0 <= @chart.next_post(at).view < @chart.views.size
    and every ajar: Mask {
      every scene: Index {
        is_own = has(@givens[at].booked | @chart.post(at).holds, scene)
        is_seen = @chart.views[@chart.next_post(at).view].has_in_sight(scene, ajar)
        if @givens[at].allow(ajar) { any_shows(result, scene, ajar) == (is_seen and not is_own) }
      }
    }

  (given, next) = (@givens[at], @chart.posts[@chart.after(at)])
  glimpses(@chart.views[next.view], Givens {
    ..given,
    booked: given.booked | @chart.posts[at].holds,
  })
}

// Says whether a scene can still be playing for a party that has got this far.
pub fn Wiring.may_be_playing(self, scene: Int, at: Int) -> Bool {
  claim result == @is_in_reach(scene, at)

  staging = @chart.stagings[scene]
  staging.cue <= at <= staging.linger
    and at - staging.cue + 1 < @chart.ride.scenes[scene].play_ticks
}

// A car that's never stopped leaves the cue in the second tick of the play.
pub spec fn Wiring.is_in_reach(self, scene: Int, at: Int) -> Bool {
  staging = @chart.stagings.get(scene) else return false
  details = @chart.ride.scenes.get(scene) else return false
  staging.cue <= at <= min(staging.linger, staging.cue + details.play_ticks - 2)
}

// A scene is playing for a party unless there's another between it and the cue.
pub data Watch { playing: Wire, behind: List<u32> }

// A held party turns away while both wires are on.
pub data Eyesore { line: Wire, unready: Wire }

// An edge of a turn, with the wires of its glimpse.
pub data Notch { level: Int, appears: Bool, cell: u32, line: Wire, resetting: Wire }

// All that a stop needs to know, apart from where the car ahead is.
pub data Duties {
  watches: List<Watch>,
  bars: List<Bar>,  // In the order of blame.
  levels: Int,
  eyesores: List<Eyesore>,
  notches: List<Notch>,
}

pub fn Wiring.duties(self, at: Int) -> Duties {
  claim keep_the_rule(result.bars, self, at)

  outlook = Outlook.at(@chart, at, @givens[at])
  var watches = List<Watch>()
  for scene in 0..@props.size {
    if @may_be_playing(scene, at) {
      watches.push(Watch { playing: wire.playing(scene), behind: @cells_behind(scene, at) })
    }
  }

  eyesores = outlook.usual.map(glimpse => {
    Eyesore { line: @line(glimpse.doors), unready: wire.unready(glimpse.scene) }
  })

  notches = outlook.edges.map(edge => {
    (scene, doors) = (edge.glimpse.scene, edge.glimpse.doors)
    lookout = @lookouts[scene].first_where(
      lookout => lookout.doors == doors and lookout.section.first <= at <= lookout.section.last
    ) else panic("every glimpse has a cell")
    Notch {
      level: edge.level,
      appears: edge.appears,
      cell: lookout.cell,
      line: @line(doors),
      resetting: wire.resetting(scene),
    }
  })

  // A glimpse that a party only loses at the end of its turn stops it from turning back anyway.
  lost = outlook.edges.filter(edge => edge.level < outlook.levels).map(edge => edge.glimpse)
  Duties { watches, bars: bars_at(self, at, lost), levels: outlook.levels, eyesores, notches }
}

// The cells that would have a party between this position and the scene's cue.
pub fn Wiring.cells_behind(self, scene: Int, at: Int) -> List<u32> {
  claim every cell: u32 { result.has(cell) == @is_cell_behind(scene, at, cell) }

  cue = @chart.stagings[scene].cue
  @lookouts[scene].filter(lookout => cue <= lookout.section.last < at).map(lookout => lookout.cell)
}

pub spec fn Wiring.is_cell_behind(self, scene: Int, at: Int, cell: u32) -> Bool {
  0 <= scene < min(@lookouts.size, @chart.stagings.size) and any lookout in @lookouts[scene] {
    lookout.cell == cell and @chart.stagings[scene].cue <= lookout.section.last < at
  }
}

pub spec fn Wiring.has_party_behind(self, scene: Int, at: Int, cells: [Lanes], lane: Lane) -> Bool {
  any cell: u32 {
    @is_cell_behind(scene, at, cell) and is_on(cells, cell, lane)
  }
}
