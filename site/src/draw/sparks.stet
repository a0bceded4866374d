// Draws the sparks, most of which only add light.
import gpu
import graphics { RenderPass }
import shading { Quad, Vec2, abs, direction, exp, rgb, smoothstep, vec2 }
import ../world/orbit { flattening }
import ../world/sparks { Spark, Sparks }
import ./light { Light, paper }
import ./shapes { Paint, box, ellipse, line }

pub fn draw(edit pass: RenderPass, shown: Sparks, light: Light) {
  pass.draw_quads(
    gpu.Buffer.of(shown.all.filter(spark => spark.age >= 0)),
    :premultiplied,
    spark => quad_of(spark),
    (pixel, spark) => paint_spark(pixel.position_2d() - spark.at, spark, light).color,
  )
}

fn tail_of(spark: Spark) -> Vec2 { spark.velocity * -0.08 - 0.01 }

fn quad_of(spark: Spark) -> Quad {
  match spark.shape {
    :streak => Quad.stroke(spark.at + tail_of(spark), spark.at, spark.size + 2)
    :glow => Quad.square(spark.at, spark.size)
    :ripple => Quad.rectangle(spark.at, vec2(1, flattening) * (spark.size * 2 + 8), 0)
    :leaf | :reject => Quad.square(spark.at, spark.size * 2.2)
  }
}

fn paint_spark(at: Vec2, spark: Spark, light: Light) -> Paint {
  var paint = Paint { pixel_size: light.pixel_size }
  spent = spark.age / spark.life
  match spark.shape {
    :streak => {
      thickness = spark.size * (1 - spent * spent * 0.6)
      brightness =
        smoothstep(1, -1, line(at, tail_of(spark), Vec2.zero(), thickness) / light.pixel_size)
      paint.shine(spark.color * (brightness * (1 - spent.powi(3))))
    }
    :glow => paint.shine(
      spark.color * (smoothstep(spark.size, 0, at.length()).powi(3) * (1 - spent).powi(2))
    )
    :ripple => {
      outside = ellipse(at, vec2(1, flattening) * (spark.size * (1 - (1 - spent).powi(3)) + 1))
      wake = exp(min(outside, 0) * 0.09) * smoothstep(1, 0, outside) * 0.22
      paint.shine(spark.color * ((smoothstep(1.6, 0, abs(outside)) + wake) * (1 - spent).powi(2)))
    }
    :leaf => paint_leaf(edit paint, at, spark, spent)
    :reject => paint_reject(edit paint, at.rotate(direction(spent * 2)), spark, spent)
  }

  paint
}

// The card unfolds into two bright pages with lines of writing, and fades.
fn paint_leaf(edit paint: Paint, at: Vec2, spark: Spark, spent: F32) {
  (unfolded, opacity) = (smoothstep(0, 0.3, spent), smoothstep(1, 0.5, spent))
  page = vec2(abs(at.x), at.y + abs(at.x) * (0.45 - unfolded * 0.3)) / spark.size
  outline = box(page - vec2(0.3 + unfolded * 0.25, 0), vec2(0.26 + unfolded * 0.25, 0.66), 0.06)
  writing = max(abs(shading.fract(page.y * 3.4) - 0.5) / 3.4 - 0.04, outline + 0.14)
  paint.fill(
    outline * spark.size,
    paper.mix(spark.color, 0.25) * (2.4 - spent * 1.6),
    opacity: opacity,
  )
  paint.fill(writing * spark.size, spark.color * 0.4, opacity: opacity)
}

fn paint_reject(edit paint: Paint, at: Vec2, spark: Spark, spent: F32) {
  opacity = smoothstep(1, 0.7, spent)
  paint.fill(
    box(at, vec2(1, 0.66) * spark.size, 1.5),
    paper.mix(spark.color, 0.3) * 0.55,
    opacity: opacity,
  )
  paint.fill(
    line(at.abs(), Vec2.zero(), vec2(5.5, 5.5), 1.3),
    rgb(0.7, 0.01, 0.01),
    opacity: opacity,
  )
}
