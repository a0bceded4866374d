// Each club's own copies of the three games. A move that's still unopened is a ring, which may hang
// in the air over the disc that's missing.
import gpu
import graphics { RenderPass }
import shading { Quad, Rgb, Vec2, abs, exp, floor, rgb, sin, smoothstep, vec2, white }
import ../livery
import ../rules/game { Move, columns, rows, table_of }
import ../world/chart { Chart, cell_size }
import ../world/clubhouse { Clubhouse }
import ../world/sparks { flight_seconds }
import ../world/world { World }
import ./light { Light, ink }
import ./shapes { Paint, box, circle }

// A club's own game has a frame in its color.
data Frame { at: Vec2, color: Rgb }

// `age` counts from when the disc arrived, and is negative until then.
data Disc { at: Vec2, color: Rgb, age: F32, is_winning: Bool = false }

pub fn draw(edit pass: RenderPass, world: World, light: Light) {
  pass.draw_quads(
    gpu.Buffer.of(world.clubhouses.flat_map(clubhouse => frames(clubhouse, world.chart))),
    :premultiplied,
    frame => Quad.square(frame.at, 24),
    (pixel, frame) => paint_frame(pixel.position_2d() - frame.at, frame, light).color,
  )
  pass.draw_quads(
    gpu.Buffer.of(world.clubhouses.flat_map(clubhouse => discs(clubhouse, world.chart))),
    :premultiplied,
    disc => Quad.square(disc.at, cell_size),
    (pixel, disc) => paint_disc(pixel.position_2d() - disc.at, disc, light).color,
  )
}

fn frames(clubhouse: Clubhouse, chart: Chart) -> List<Frame> {
  List.filled_by(clubhouse.tables.size, table => Frame {
    at: chart.board(clubhouse.club, table),
    color: if table == table_of(clubhouse.club) {
      livery.color(clubhouse.club) * 0.55
    } else {
      rgb(0.05, 0.09, 0.16)
    },
  })
}

fn discs(clubhouse: Clubhouse, chart: Chart) -> List<Disc> {
  var found = List<Disc>()
  for table in clubhouse.tables {
    for at, move in table.board.moves {
      played = disc_for(move, clubhouse, chart, age: table.ages[at] - flight_seconds)
      found.push(Disc { ..played, is_winning: table.board.line.has(move.cell) })
    }
  }

  for satellite in clubhouse.orbit.satellites {
    :move(move) = satellite.card.message else continue
    is_this_round = move.round == clubhouse.tables[table_of(move.player)].board.round
    if is_this_round { found.push(disc_for(move, clubhouse, chart)) }
  }

  found
}

fn disc_for(move: Move, clubhouse: Clubhouse, chart: Chart, age: F32 = -1) -> Disc {
  at = chart.cell(clubhouse.club, table_of(move.player), move.cell)
  Disc { at, color: livery.color(move.player), age }
}

fn paint_frame(at: Vec2, frame: Frame, light: Light) -> Paint {
  var paint = Paint { pixel_size: light.pixel_size }
  half_size = vec2(F32(columns), F32(rows)) * (cell_size / 2)
  outline = box(at, half_size + 2, 3.5)
  from_hole = at + half_size - (((at + half_size) / cell_size).map(floor) + 0.5) * cell_size
  paint.fill(outline, ink * 0.4, opacity: 0.92)
  paint.fill(abs(outline) - 0.5, frame.color)
  paint.fill(max(circle(from_hole, 1), box(at, half_size, 0)), rgb(0.03, 0.05, 0.1))
  paint
}

fn paint_disc(at: Vec2, disc: Disc, light: Light) -> Paint {
  var paint = Paint { pixel_size: light.pixel_size }
  if disc.age < 0 {
    paint.fill(abs(circle(at, 2.3)) - 0.55, disc.color * (0.75 + 0.25 * sin(light.time * 5)))
    return paint
  }

  splash = exp(disc.age * -3)
  cheer = if disc.is_winning { 0.6 + 0.4 * sin(light.time * 7) } else { 0 }
  paint.shine(disc.color * (smoothstep(cell_size, 2, at.length()) * (splash + cheer)))
  paint.fill(circle(at, 3.5), white * (1 + cheer), opacity: cheer)
  paint.fill(circle(at, 2.75 + splash), disc.color * (0.85 + splash * 1.5))
  paint
}
