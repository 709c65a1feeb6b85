// Finds the category that work is to be filed in.
import error
import time { Date }
import unicode
import server/db { Tx }
import ./access { CategoryId, Editor, ProjectId }
import ./books { Place }
import ./pricing { Terms }
import ./schedules { Rate, Schedule, is_rate_on }

// A project that can take work. `places` has its categories at their first rates, and `schedule`
// has their other rates. The maps index `places`.
pub type Destination {
  pub readonly project_id: ProjectId,
  pub readonly places: List<Place>,
  pub readonly schedule: Schedule,
  by_id: Map<CategoryId, Place>,
  by_name: Map<Text, Place>,
}
  claim every place in @places { place.project_id == @project_id }
  claim every place in @places {
    @by_id.has(place.category_id) and @by_name.has(name_of(place))
  }
  claim every id, place in @by_id { @places.has(place) and place.category_id == id }
  claim every name, place in @by_name { @places.has(place) and name_of(place) == name }

fn name_of(place: Place) -> Text { unicode.name_key(place.category_name) }

fn Destination.new(project_id: ProjectId, places: [Place], rates: [Rate]) -> Destination {
  require places.all(place => place.project_id == project_id)
  claim result.project_id == project_id and result.places == places
  claim is_permutation(result.schedule.rates, rates)

  Destination {
    project_id,
    places,
    schedule: Schedule(rates),
    by_id: Map.of(places, place => (place.category_id, copy place)),
    by_name: Map.of(places, place => (name_of(place), copy place)),
  }
}

pub fn check_not_merged(editor: Editor, edit tx: Tx, project_id: ProjectId) {
  is_merged = error.found(
    tx.one<Bool>(
      "select merged_into_id is not null from {access.projects(editor)} where id = {project_id}"
    )
  )
  if is_merged {
    fail error.conflict("project {project_id.value} was merged into another", code: "merged")
  }
}

pub fn destination(editor: Editor, edit tx: Tx, project_id: ProjectId) -> Destination {
  claim if succeeds { result.project_id == project_id }
  claim if succeeds {
    any Tx.all<Place>(_, _) returned found { result.places == found }
  }

  claim if succeeds {
    any Tx.all<Rate>(_, _) returned found { is_permutation(result.schedule.rates, found) }
  }

  check_not_merged(editor, edit tx, project_id)
  places = tx.all<Place>("""
    select project.client_id, project.id as project_id, project.name as project_name,
      category.id as category_id, category.name as category_name,
      category.rate_cents, project.increment_minutes, project.rounding
    from {access.projects(editor)}
      join {access.categories(editor)} on category.project_id = project.id
    where project.id = {project_id}
    """)
  rates = tx.all<Rate>("""
    select * from {access.rates(editor)}
    where category_id in (select id from {access.categories(editor)} where project_id = {project_id})
    """)
  Destination(project_id, places, rates)
}

fn Destination.listed(self, category_id: CategoryId) -> Place {
  claim succeeds == any place in @places { place.category_id == category_id }
  claim if succeeds { @places.has(result) and result.category_id == category_id }

  @by_id.get(category_id) else fail error.new(
    422,
    "project {@project_id.value} has no category {category_id.value}",
    code: "unknown_category",
  )
}

pub fn Destination.check_category(self, category_id: CategoryId) { _ = @listed(category_id) }

pub spec fn Destination.has_rate(self, id: CategoryId, day: Date, cents: Int) -> Bool {
  is_rate_on(cents, @schedule.rates, id, day)
    or (is_rate_on(none, @schedule.rates, id, day) and any listed in @places {
      listed.category_id == id and listed.terms.rate_cents == cents
    })
}

// The place is one of these categories, with its rate for that day.
pub spec fn Destination.offers(self, place: Place, day: Date) -> Bool {
  rate_cents = place.terms.rate_cents
  @has_rate(place.category_id, day, rate_cents) and any listed in @places {
    place == Place { ..listed, terms: Terms { ..listed.terms, rate_cents } }
  }
}

pub fn Destination.place(self, category_id: CategoryId, day: Date) -> Place {
  claim succeeds == any place in @places { place.category_id == category_id }
  claim if succeeds { @offers(result, day) and result.category_id == category_id }

  @dated(@listed(category_id), day)
}

fn Destination.dated(self, listed: Place, day: Date) -> Place {
  rate_cents = @schedule.rate_on(listed.category_id, day) else listed.terms.rate_cents
  Place { ..listed, terms: Terms { ..listed.terms, rate_cents } }
}

// Work in `source` may go to the category that was chosen, or if none was, to one of the same name.
pub spec fn fits(place: Place, source: Place, chosen: CategoryId?) -> Bool {
  if chosen is some(id) {
    place.category_id == id
  } else {
    unicode.name_key(place.category_name) == unicode.name_key(source.category_name)
  }
}

// Maps the category that work is in now to one of the destination's. Nothing is guessed, since the
// category sets the rate.
pub fn Destination.place_for(self, source: Place, chosen: CategoryId?, day: Date) -> Place {
  claim succeeds == any place in @places { fits(place, source, chosen) }
  claim if succeeds { @offers(result, day) and fits(result, source, chosen) }
  claim if succeeds { result.project_id == @project_id }

  if chosen is some(id) { return @place(id, day) }
  namesake = @by_name.get(name_of(source)) else fail error.new(
    422,
    "choose a category of project {@project_id.value} for category {source.category_id.value}",
    code: "unmapped_category",
  )
  @dated(namesake, day)
}
