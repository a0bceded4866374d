import shading { Vec2, vec2 }
import test_tabs { BrowserTab, TestColor, css, open_blank_tab, open_tab, role, wait }
import ./rules/clubs { all_clubs }
import ./world/chart { Chart }

with test_tabs

const window_size = vec2(960, 600)
const layout = Chart(1.6)

// Drawing is slow in software, so it's off except when a test looks.
fn open_world() -> BrowserTab {
  tab = open_blank_tab()
  tab.add_gpu()
  tab.resize(960, 600)
  tab.visit("/")
  tab.set_gpu_drawing(false)
  tab
}

fn draw(tab: BrowserTab) {
  tab.set_gpu_drawing(true)
  wait(40ms)
  tab.set_gpu_drawing(false)
}

fn color_at(tab: BrowserTab, place: Vec2) -> TestColor {
  pixel = layout.to_window(place) * window_size
  tab.color_at(css("canvas"), F64(pixel.x), F64(pixel.y))
}

test "each club has a green island in a blue sea" {
  set_time_limit(2m)
  tab = open_world()
  draw(tab)
  for club in all_clubs {
    grass = color_at(tab, layout.mailbox(club) + vec2(22, 24))
    expect grass.g > grass.b and grass.g > grass.r
  }

  sea = color_at(tab, vec2(-560, 200))
  expect sea.b > sea.g > sea.r
}

test "a browser without WebGPU is told so" {
  tab = open_tab("/")
  expect tab.texts(role(:alert)) == ["This page needs WebGPU."]
}
