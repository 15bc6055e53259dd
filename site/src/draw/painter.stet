// Holds what's kept on the GPU, and draws each frame.
import browser
import graphics { Frame }
import shading { Vec2, vec2 }
import ../rules/herd { Mammoth }
import ../rules/history { History }
import ../rules/survey { Survey }
import ./deep_rock { DeepRock }
import ./fields { Fields }
import ./mammoths
import ./map
import ./relief { Relief }
import ./section { Cut, Section }
import ./shorelines { Shorelines }
import ./streams
import ./terrain { open_sea }
import ./trail
import ./vapor { Vapor }

// What one frame shows. `time` is in seconds, and only moves the waves and the like.
pub data Scene {
  survey: read Survey,
  history: read History,
  trail: List<Vec2>,
  herd: [Mammoth],
  vapor: Vapor,
  cut: Cut,
  shows_shorelines: Bool,
  shows_rock: Bool,
  time: F32,
}

pub type Painter { fields: Fields, relief: Relief, shorelines: Shorelines, rock: DeepRock }

pub fn Painter.new() -> Painter {
  Painter { fields: Fields(), relief: Relief(), shorelines: Shorelines(), rock: DeepRock() }
}

pub fn Painter.draw(
  edit self,
  scene: Scene,
  map_canvas: HTMLCanvasElement,
  slice_canvas: HTMLCanvasElement,
) {
  @fields.load(scene.survey)
  @rock.load(scene.survey.mantle)
  @shorelines.update(scene.history, scene.survey.year)
  @draw_map(scene, map_canvas)
  @draw_slice(scene, slice_canvas)
}

fn Painter.draw_map(self, scene: Scene, canvas: HTMLCanvasElement) {
  graphics.resize_to_display(canvas)
  Frame.new(canvas).render_to_screen(open_sea, (edit pass) => {
    pass.camera = map.camera_for(size_of(canvas))
    if scene.shows_rock {
      @rock.draw(edit pass, @fields, @relief, scene.time)
    } else {
      map.draw_ground(edit pass, @fields, @relief, scene.survey.chill, scene.time)
      if scene.shows_shorelines {
        @shorelines.draw(edit pass, @fields, @relief, scene.survey.year)
      }

      streams.draw(edit pass, scene.survey, @fields, @relief, scene.time)
    }

    trail.draw(edit pass, scene.trail, scene.time)
    if not scene.shows_rock { mammoths.draw(edit pass, scene.herd) }
    scene.vapor.draw(edit pass, @fields, @rock.motes, scene.time)
  })
}

fn Painter.draw_slice(self, scene: Scene, canvas: HTMLCanvasElement) {
  graphics.resize_to_display(canvas)
  slice = Section { cut: scene.cut, size: size_of(canvas), time: scene.time }
  Frame.new(canvas).render_to_screen(section.sky, (edit pass) => {
    slice.draw(edit pass, @fields, @rock, scene.survey)
  })
}

fn size_of(canvas: HTMLCanvasElement) -> Vec2 { vec2(F32(canvas.width), F32(canvas.height)) }
