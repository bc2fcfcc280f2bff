// The mold's pieces, wherever the pulling apart has taken them.
import ./bench
import ./camera { Camera }
import ./master { Master }
import ./parting { Move }
import ./plan { Plan, Severity }
import ./playback
import ./sliding { opposes }
import ./svg
import ./tags
import ./vec { Vec }
import ./wax_view
import ./words

// These are drawn in millimeters.
pub view Pieces() {
  for piece in 0..bench.plan.mold.pieces.size { <Shell piece={piece}/> }
  for piece in 0..bench.plan.mold.pieces.size { <Rubber piece={piece}/> }
}

fn shift(move: Move) -> Vec { playback.parting.shift(move, playback.progress) }

view Shell(piece: Int) {
  live outline = svg.ring(bench.plan.mold.pieces[piece].shell)

  <g class="shell-group tint-{piece}" transform={svg.moved(shift(:shell(piece)))}>
    <path class="shell-piece" d={@outline}/>
    <clipPath id="inside-shell-{piece}"><path d={@outline}/></clipPath>
    <Hooks piece={piece}/>
  </g>
}

// The parts of a shell that lie behind what it catches on.
view Hooks(piece: Int) {
  live release = bench.plan.releases[piece]

  if not @release.catches.is_empty() {
    <g class="hook" clip-path="url(#inside-shell-{piece})">
      <path class="trapped" d={svg.shadows(@release.catches, @release.pull)}/>
      <path class="catch" d={svg.strokes(@release.catches)}/>
    </g>
  }
}

view Rubber(piece: Int) {
  live release = bench.plan.releases[piece]
  live outline = svg.ring(bench.plan.mold.pieces[piece].rubber)

  <g class="rubber-group tint-{piece}" transform={svg.moved(shift(:rubber(piece)))}>
    <path class="rubber-piece" d={@outline}/>
    <clipPath id="inside-rubber-{piece}"><path d={@outline}/></clipPath>
    for index, finding in @release.mild + @release.flagged key index {
      edges = finding.stretches.map(stretch => bench.master.outline.stretch(stretch))
      <g class="undercut is-{finding.severity.name}" clip-path="url(#inside-rubber-{piece})">
        <path
          class="trapped"
          d={svg.shadows(edges.filter(edge => opposes(edge, @release.pull)), @release.pull)}
        />
      </g>
    }

    if bench.plan.peels.first_where(it => it.piece == piece) is some(peel)
        and peel.hold is some(hold) {
      <g
        class="hold {if peel.is_caught(bench.plan.give) { "is-too_deep" } else { "is-flexes" }}"
        clip-path="url(#inside-rubber-{piece})"
      >
        <path class="catch" d={svg.strokes(hold.catches)}/>
      </g>
    }
  </g>
}

// The undercut stretches, which stay on the master when the rubber has gone.
pub view Undercuts() {
  for piece, release in bench.plan.releases key piece {
    for index, finding in release.mild + release.flagged key index {
      <path
        class="undercut-line is-{finding.severity.name}"
        d={svg.trail(bench.master.outline.points_along(finding.stretches))}
      />
    }
  }
}

// Where each stuck shell would be if it could pass through what holds it.
pub view Ghosts() {
  for piece in bench.plan.stuck_pieces() {
    if shift(:ghost(piece)).length() > 0.0 {
      <g class="ghost-shell tint-{piece}" transform={svg.moved(shift(:ghost(piece)))}>
        <path class="ghost-piece" d={svg.ring(bench.plan.mold.pieces[piece].shell)}/>
        <Hooks piece={piece}/>
      </g>
    }
  }
}

// A piece's letter, and an arrow for the way that it's pulled. This is in the drawing's units.
pub view PieceLabel(piece: Int, camera: Camera) {
  live pull = bench.plan.releases[piece].pull.unit()
  live grip =
    bench.plan.mold.pieces[piece].grip(@pull, bench.pockets.map(pocket => pocket.vent_end))

  <g
    class="piece-label tint-{piece}"
    class.stuck={bench.plan.releases[piece].is_stuck()}
    transform={svg.moved(camera.project(@grip + shift(:shell(piece))))}
  >
    <path
      class="pull"
      d="M20 0H54M43 -10L55 0L43 10"
      transform="rotate({@pull.turned(camera.turn).angle().to_degrees()})"
    />
    <circle r="19"/>
    <text>{words.letter(piece)}</text>
  </g>
}

// A tag for each flagged undercut, which stands off it like a flag on a pin. The staffs are drawn
// first, so that none runs across a tag.
pub view Flags(camera: Camera) {
  live flags = @flagged.map(it => tags.Flag {
    pin: camera.project(it.middle),
    lean: (-it.pull).turned(camera.turn).angle(),
  })

  live places = tags.places(@flags, labels: wax_view.label_places(camera))

  for index, flag in @flags key index {
    <path class="flag-staff" d={svg.line([flag.pin, @places[index]])}/>
  }

  for index, undercut in @flagged key index {
    <g class="flag is-{undercut.severity.name}" transform={svg.moved(@flags[index].pin)}>
      <g transform={svg.moved(@places[index] - @flags[index].pin)}>
        <rect
          x={-tags.width / 2.0}
          y={-tags.height / 2.0}
          width={tags.width}
          height={tags.height}
          rx="5"
        />
        <text>{undercut.name}</text>
      </g>
    </g>
  }
}

data Flagged { name: Text, severity: Severity, middle: Vec, pull: Vec }

live flagged = flagged_in(bench.plan, bench.master)

fn flagged_in(plan: Plan, master: Master) -> List<Flagged> {
  var found = List<Flagged>()
  for piece, release in plan.releases {
    for index, finding in release.flagged {
      found.push(Flagged {
        name: words.flag_name(piece, index),
        severity: finding.severity,
        middle: master.outline.stretch(finding.stretches[finding.stretches.size / 2]).middle(),
        pull: release.pull.unit(),
      })
    }
  }

  found
}
