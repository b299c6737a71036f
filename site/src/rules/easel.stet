// The drawing that's on the stage, and the one that was last put away.
import json { Json }
import ./saving { SavedFigure, SavedScene, save }
import ./scene { Scene }
import ./stroke { Stroke }

// The one that's put away is held as it's saved, and isn't opened until it's wanted.
pub data Easel { scene: Scene, put_away: Frozen<SavedScene>? = none }

// Puts `fresh` on the stage. What was there is put away, if it's a child's own.
pub fn Easel.start_over(edit self, take fresh: Scene, example: Scene) {
  claim identical(@scene, old fresh)
  claim if is_own_drawing(old @scene, example) {
    @put_away is some(kept) and identical(kept.value, save(old @scene))
  } else {
    identical(@put_away, old @put_away)
  }

  if is_own_drawing(@scene, example) { @put_away = Frozen.of(save(@scene)) }
  @scene = fresh
}

// Moves the drawing that was put away to the stage, and puts away what was there.
pub fn Easel.bring_back(edit self, example: Scene) {
  claim if old @put_away is some(wanted) {
    identical(@scene, wanted.value.open())
      and if is_own_drawing(old @scene, example) {
        @put_away is some(kept) and identical(kept.value, save(old @scene))
      } else {
        @put_away is none
      }
  } else {
    identical(self, old self)
  }

  wanted = @put_away.take() else return
  @start_over(wanted.value.open(), example)
}

// An empty page isn't worth keeping, and nor is the example, however it's pulled or linked.
fn is_own_drawing(scene: Scene, example: Scene) -> Bool {
  claim result
    == (not has_strokes_of(Scene(), scene)
      and not (has_strokes_of(example, scene) and has_strokes_of(scene, example)))

  (drawn, given) = (all_strokes(scene), all_strokes(example))
  is_example = drawn.all(stroke => given.has(stroke)) and given.all(stroke => drawn.has(stroke))
  not drawn.is_empty() and not is_example
}

// Whether each of the other's strokes is somewhere in the scene.
spec fn has_strokes_of(scene: Scene, other: Scene) -> Bool {
  every _, figure in other.figures {
    every stroke in figure.doodle.strokes { has_stroke(scene, stroke) }
  }
}

spec fn has_stroke(scene: Scene, stroke: Stroke) -> Bool {
  any _, figure in scene.figures { figure.doodle.strokes.has(stroke) }
}

fn all_strokes(scene: Scene) -> List<Stroke> {
  claim every stroke: Stroke { result.has(stroke) == has_stroke(scene, stroke) }

  scene.figures.values().flat_map(figure => figure.doodle.strokes)
}

// Both drawings are in one save, so that a browser can't take half of a swap and refuse the rest.
pub data SavedEasel is Json {
  figures: List<SavedFigure> = [],
  links: List<(Int, Int)> = [],
  put_away: SavedScene? = none,
}

pub fn Easel.save(self) -> SavedEasel {
  claim identical(result.stage(), save(@scene)) and result.keeps(@put_away)

  SavedScene { figures, links } = save(@scene)
  SavedEasel { figures, links, put_away: @put_away?.value }
}

pub fn SavedEasel.open(self) -> Easel {
  claim identical(result.scene, @stage().open()) and @keeps(result.put_away)

  Easel { scene: @stage().open(), put_away: @put_away.map(kept => Frozen.of(kept)) }
}

// The browser keeps a save as this text. Since `put_away` may be any SavedScene, those read back
// too.
pub proof fn reads_back(saved: SavedEasel) {
  claim json.try_decode<SavedEasel>(json.encode(saved)) == saved
}

fn SavedEasel.stage(self) -> SavedScene { SavedScene { figures: @figures, links: @links } }

spec fn SavedEasel.keeps(self, put_away: Frozen<SavedScene>?) -> Bool {
  identical(@put_away, put_away?.value)
}
