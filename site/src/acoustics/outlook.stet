// Which of a sheaf's rays get to a target or the ear, and which are in the shadow of a wall.
import ./plaza { Plaza }
import ./shape { Brink, Ray, Shape, hairline }
import ./sheaf { Sheaf, Span, hair }
import ./target { Target }

// Two cuts that are closer than this are the same one, found twice.
const narrowest: F64 = 4.0 * hair

pub type Shadows =
  // A sheaf is dropped if one wall hides all of it. Otherwise it keeps its hidden rays, until
  // they're traced to the ear.
  | kept
  // A sheaf is cut at the edge of every shadow, and only what's lit goes on.
  | cut_at(landmarks: List<Landmark>)

fn Shadows.landmarks(self) -> [Landmark] {
  if self is :cut_at(marks) { marks } else { [] }
}

// A brink at which rays can pass from one wall to another. It's the end or the side of the wall
// with this index, or else a point where two walls cross.
pub data Landmark { brink: Brink, wall: Int? }

pub fn landmarks(plaza: Plaza) -> List<Landmark> {
  var found = List<Landmark>()
  for index, wall in plaza.walls {
    for brink in wall.shape.brinks() { found.push(Landmark { brink, wall: index }) }
    for earlier in plaza.walls[..index] {
      for point in wall.shape.junctions(earlier.shape) {
        found.push(Landmark { brink: Brink { point }, wall: none })
      }
    }
  }

  found
}

// Neighboring rays that all stop at one face of this wall, or else at the plaza's edge.
data Stretch { span: Span, wall: Int? }

// Most sheaves never need their stretches, so there are none until one is asked for.
pub type Outlook {
  pub readonly sheaf: read Sheaf,
  plaza: read Plaza,
  shadows: read Shadows,
  stretches: List<Stretch> = [],
}

pub fn Outlook.new(sheaf: Sheaf, plaza: Plaza, shadows: Shadows) -> Outlook {
  Outlook { sheaf, plaza, shadows }
}

// How many times a probe is compared with a landmark, to find the stretches.
pub fn Outlook.effort(self) -> Int { @sheaf.probes.size * @shadows.landmarks().size }

pub fn Outlook.off(edit self, target: Target) -> List<Sheaf> {
  (reflector, shape) = (target.reflector, target.shape)
  if @shadows is :kept { return @sheaf.off(@plaza, reflector, shape) }
  spans = if reflector is :wall(index, _) { @spans_on(index) } else { @spans_reaching(shape) }
  @sheaf.spans_off(spans, reflector, shape)
}

// The unbroken spans of rays that stop at this wall.
fn Outlook.spans_on(edit self, wall: Int) -> List<Span> {
  @look()
  @stretches.filter(stretch => stretch.wall == wall).map(stretch => stretch.span)
}

// The rays that may get to a step or an ear. No wall crosses either of those.
pub fn Outlook.spans_reaching(edit self, shape: Shape) -> List<Span> {
  meeting = @sheaf.spans_meeting(shape)
  if @shadows is :kept or meeting.is_empty() { return meeting }

  @look()
  var spans = List<Span>()
  for whole in meeting {
    var is_in_row = false
    for stretch in @stretches {
      (first, last) = (max(whole.first, stretch.span.first), min(whole.last, stretch.span.last))
      if last - first <= narrowest { continue }
      is_lit = @sheaf.probe((first + last) / 2.0) is some(middle)
        and stretch.lets_through(middle.ray, @plaza, shape)
      if is_lit and not is_in_row { spans.push(Span { first, last }) }
      if is_lit { spans[spans.size - 1].last = last }
      is_in_row = is_lit
    }
  }

  spans
}

fn Outlook.look(edit self) {
  if not @stretches.is_empty() { return }

  var cuts: List<(F64, Int?)> = [(@sheaf.span().last, none)]
  for landmark in @shadows.landmarks() {
    even_behind = @sheaf.starts_at(landmark.brink.point)
    for number in @sheaf.crossings(landmark.brink, even_behind: even_behind) {
      cuts.push((number, landmark.wall))
    }
  }

  cuts.sort_by(cut => cut.0)
  var first = @sheaf.span().first, is_new_face = true
  for (last, owner) in cuts {
    if last - first > narrowest and @sheaf.probe((first + last) / 2.0) is some(middle) {
      wall = @plaza.stop(middle.ray).wall
      if is_new_face or @stretches.last()?.wall != wall {
        @stretches.push(Stretch { span: Span { first, last }, wall })
      }

      @stretches[@stretches.size - 1].span.last = last
      is_new_face = false
    }

    // Past the end of a curved wall's back, rays can go on to meet its front.
    if owner is not none and owner == @stretches.last()?.wall { is_new_face = true }
    first = last
  }
}

fn Stretch.lets_through(self, ray: Ray, plaza: Plaza, shape: Shape) -> Bool {
  screen = plaza.walls[@wall else return true].shape
  (some(near), some(far)) = (shape.hit_by(ray), screen.hit_by(ray)) else return true
  near < far - hairline
}
