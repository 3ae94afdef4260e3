// The histories that the model is tried on.
import ../history { Decision, Objection, Outcome }
import ./offices { Habits, Pick, Terms, max_steps, pick_count }
import ./world { Need, Sheet, Who, World, later }

// Ten weeks is enough to pass any one wait of these offices, or all but their longest validity.
pub const max_span = 70

// A number of days.
pub type Span = Int where 0 <= it <= max_span

pub type Action =
  | pass(Span)
  | prepare(Span)
  | complete(Pick)
  | apply_for(pick: Pick, count: Pick, then_pass: Span)
  | file_any(pick: Pick, is_english: Bool, age: Span, life: Span?)
  | certify_any(pick: Pick, is_english: Bool, age: Span, life: Span?)
  | rename(who: Who?, is_back: Bool)
  | set_status(who: Who?, is_divorced: Bool)
  | object
  | decide(u8, Outcome)

pub fn act(edit world: World, action: Action) {
  match action {
    :pass(days) => world.today = later(world.today, days)
    :prepare(days) => _ = world.prepare(later(world.today, days))
    :complete(pick) => if picked(world.bases.keys(), pick) is some(need) { world.complete(need) }
    :apply_for(pick, count, then_pass) => {
      papers = orderable(world)

      // It applies for a run of them, which may be long enough to have one for every step.
      for next in 0..=count % max_steps {
        if picked(papers, (pick + next) % pick_count) is some((need, of)) {
          world.apply_for(need, of)
        }
      }

      world.today = later(world.today, then_pass / 2)
    }
    :file_any(pick, is_english, age, life) => {
      documents = world.bases.keys().filter(need => world.requirement(need).kind is :document)
      need = picked(documents, pick) else return
      issued = later(world.today, -age)
      world.hand_in(Sheet {
        need,
        issued,
        is_english,
        expires: life.map(days => later(issued, days)),
      })
    }
    :certify_any(pick, is_english, age, life) => {
      (need, of) = picked(certifiable(world), pick) else return
      issued = later(world.today, -age)
      world.hand_in(Sheet {
        need,
        issued,
        is_english,
        made_on: [of],
        expires: life.map(days => later(issued, days)),
      })
    }
    :rename(who, is_back) =>
      world.change(who, "name", if is_back { "given" } else { "{world.history.size}" })
    :set_status(who, is_divorced) =>
      world.change(who, "status", if is_divorced { "divorced" } else { "single" })
    :object => {
      world.history.push(:objected(Objection { date: world.today, id: "{world.blocking.size}" }))
      world.blocking.push(true)
    }
    :decide(pick, outcome) => if not world.blocking.is_empty() {
      objection = Int(pick) % world.blocking.size
      world.history.push(:decided(Decision {
        date: world.today,
        objection: "{objection}",
        outcome,
      }))

      world.blocking[objection] = outcome is :upheld
    }
  }
}

fn picked<T: Copy>(items: [T], pick: Pick) -> T? {
  if items.is_empty() { none } else { items[pick % items.size] }
}

// Returns each certification that could be made, with the sheet that it would be of.
fn certifiable(world: World) -> List<(Need, Size)> {
  var all = List<(Need, Size)>()
  for of, sheet in world.sheets {
    for need, bases in world.bases {
      if world.requirement(need).kind is :certification and bases.has(sheet.need) {
        all.push((need, of))
      }
    }
  }

  all
}

fn orderable(world: World) -> List<(Need, Size?)> {
  var all = List<(Need, Size?)>()
  for need, _ in world.bases {
    if world.requirement(need).kind is :document { all.push((need, none)) }
  }

  for (need, of) in certifiable(world) { all.push((need, of)) }

  all
}

pub type Actions = List<Action> where it.size <= 12

// An office, and how a history there begins. Many begin with everything in order, since few would
// get there by chance. The actions aren't a field, since a list that's drawn inside a record is
// about a third as long as one that's a test's own parameter.
pub data Setup { terms: Terms, habits: Habits? = none, starts_ready: Bool = false }

// The habits come last, so the history may have done what no list could ask for.
pub fn Setup.after(self, actions: Actions) -> World {
  var world = World(@terms.policy())
  if @starts_ready { act(edit world, :prepare(35)) }
  for action in actions { act(edit world, action) }
  if @habits is some(kept) { kept.apply(edit world.policy, world.today) }
  world
}

// Few histories have an order that matters, so this always has habits, and ends with applications.
pub data SetupWithOrders {
  terms: Terms,
  habits: Habits,
  starts_ready: Bool,
  pick: Pick,
  count: Pick,
  since: Span,
}

pub fn SetupWithOrders.after(self, actions: Actions) -> World {
  var world = Setup { terms: @terms, habits: @habits, starts_ready: @starts_ready }.after(actions)
  act(edit world, :apply_for(@pick, @count, @since))
  world
}
