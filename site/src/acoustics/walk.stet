// Walks the routes that a clap could take, a reflector at a time, and keeps the rows that they
// bring to the ear. There are far too many routes to try them all, so each branch says which come
// next.
import ./beam { strip_energy }
import ./glare { Glare }
import ./outlook { Outlook }
import ./path { Reflector, Route, most_reflections }
import ./row { Row }
import ./scene { Scene }
import ./sheaf { Sheaf, Span }
import ./trace { rows_at_ear }

// A sheaf, and the reason that it's being followed.
pub type Branch =
  // It could be heard as it is, and goes on to every target by which it still could.
  | loud(glare: Glare)
  // It's a column's sound, and too faint unless a curved wall gathers it up. So it goes on only to
  // those, up to this many more times.
  | faint(sheaf: Sheaf, bounces: Int)
  // A scout has been this way, and it goes on by the rest of that scout's route. A step there
  // stands for every step.
  | led(sheaf: Sheaf, rest: List<Reflector>)

// `effort` is how many times a probe has been compared with a landmark. A limit is put on that, and
// not on the time, so that a clap is treated alike on every machine.
pub type Walk {
  scene: read Scene,
  waiting: List<Branch> = [],
  pub readonly effort: Int = 0,
  pub readonly rows: List<Row> = [],
}

pub fn Walk.new(scene: Scene) -> Walk { Walk { scene } }

// The rows by every route that could be loud enough. It gives none if that's too much effort, and
// never just some of them.
pub fn loud_rows(scene: Scene, most_effort: Int?) -> List<Row>? {
  claim if result is none { most_effort is not none }

  var walk = Walk { scene, waiting: [:loud(Glare(Sheaf(scene.clap)))] }
  while walk.waiting.pop() is some(branch) {
    if most_effort is some(most) and walk.effort > most { return none }
    walk.follow(branch)
  }

  take walk.rows
}

// Faint and led branches soon end, so they're followed to their ends at once. Loud ones can go on
// for far longer, so they wait their turn.
pub fn Walk.follow(edit self, branch: Branch) {
  sheaf = branch.sheaf()
  if branch is not :loud(_) and is_too_faint(@scene, sheaf, [sheaf.span()]) { return }

  var outlook = Outlook(sheaf, @scene.plaza, @scene.care.shadows)
  @effort += outlook.effort()
  if branch.may_be_heard(@scene) { @rows.append(rows_at_ear(@scene, edit outlook)) }
  for next in take branch.onward(@scene, edit outlook) {
    if next is :loud(_) { @waiting.push(next) } else { @follow(next) }
  }
}

fn Branch.sheaf(self) -> read Sheaf {
  match self {
    :loud(glare) => glare.sheaf
    :faint(sheaf, _) | :led(sheaf, _) => sheaf
  }
}

// Few faint sheaves are heard, so their rays are traced only if enough of them pass the ear.
fn Branch.may_be_heard(self, scene: Scene) -> Bool {
  match self {
    :loud(_) => true
    :faint(sheaf, _) => sheaf.route.reflectors.last() is some(:wall(_, :curved))
      and not is_too_faint(scene, sheaf, sheaf.spans_meeting(scene.earshot()))
    :led(_, rest) => rest.is_empty()
  }
}

fn Branch.onward(self, scene: Scene, edit outlook: Outlook) -> List<Branch> {
  var branches = List<Branch>()
  match self {
    _ if outlook.sheaf.route.reflectors.size == most_reflections => {}
    :loud(glare) => return after_loud(glare, scene, edit outlook)
    :faint(_, bounces) if bounces > 0 => for curve in scene.curves {
      for next in take outlook.off(curve) { branches.push(:faint(next, bounces - 1)) }
    }
    :led(_, rest) if not rest.is_empty() => for target in scene.targets {
      if not stands_for(rest[0], target.reflector) { continue }
      for next in take outlook.off(target) { branches.push(:led(next, rest[1..])) }
    }
    else => {}
  }

  branches
}

fn after_loud(glare: Glare, scene: Scene, edit outlook: Outlook) -> List<Branch> {
  var branches = List<Branch>()
  for target in scene.targets {
    if not can_follow(glare.sheaf.route, target.reflector) { continue }
    most = glare.most_by(target.reflector, target.shape, target.onward)
    is_scattered = target.reflector is :wall(_, :column) or glare.sheaf.route.has_column()
    least = if is_scattered { scene.care.least_scattered } else { scene.care.least }
    if most < least {
      if not is_scattered { continue }
      bounces = target.bounces_to_gather(most, least) else continue
      for next in take outlook.off(target) { branches.push(:faint(next, bounces)) }
    } else {
      for next in take outlook.off(target) { branches.push(:loud(glare.then(next))) }
    }
  }

  branches
}

// A path meets only one step, and only a curved wall can send sound back to itself.
fn can_follow(route: Route, reflector: Reflector) -> Bool {
  match reflector {
    :step(_) => not route.has_step()
    :wall(_, kind) => kind == :curved or route.reflectors.last() != reflector
  }
}

fn stands_for(wanted: Reflector, reflector: Reflector) -> Bool {
  wanted == reflector or (wanted, reflector) is (:step(_), :step(_))
}

// Whether these rays of a sheaf would be too faint, even if they all got to the ear.
fn is_too_faint(scene: Scene, sheaf: Sheaf, spans: [Span]) -> Bool {
  meters =
    sheaf.probes.map(probe => probe.meters + probe.ray.from.distance_to(scene.ear)).min() else 0.0
  energy = spans.sum(span => strip_energy(span.first, span.last)) * sheaf.route.strength()
  energy / meters < scene.care.least_scattered
}
