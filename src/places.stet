// Finds the category that work is to be filed in.
import error
import unicode
import server/db { Tx }
import ./access { CategoryId, Editor, ProjectId }
import ./books { Place }

// A project that can take work, with its categories on today's terms.
pub type Destination {
  project_id: ProjectId,
  by_id: Map<CategoryId, Place>,
  by_name: Map<Text, CategoryId>,
}

pub fn destination(editor: Editor, edit tx: Tx, project_id: ProjectId) -> Destination {
  is_merged = error.found(
    tx.one<Bool>(
      "select merged_into_id is not null from {access.projects(editor)} where id = {project_id}"
    )
  )
  if is_merged {
    fail error.conflict("project {project_id.value} was merged into another", code: "merged")
  }

  places = tx.all<Place>("""
    select project.client_id, project.id as project_id, project.name as project_name,
      category.id as category_id, category.name as category_name,
      category.rate_cents, project.increment_minutes, project.rounding
    from {access.projects(editor)}
      join {access.categories(editor)} on category.project_id = project.id
    where project.id = {project_id}
    """)
  Destination {
    project_id,
    by_id: Map.of(places, place => (place.category_id, copy place)),
    by_name: Map.of(places, place => (unicode.name_key(place.category_name), place.category_id)),
  }
}

pub fn Destination.place(self, category_id: CategoryId) -> Place {
  @by_id.get(category_id) else fail error.new(
    422,
    "project {@project_id.value} has no category {category_id.value}",
    code: "unknown_category",
  )
}

// Maps the category that work is in now to one of the destination's: the one that was chosen, or
// else the one of the same name. Nothing is guessed, since the category sets the rate.
pub fn Destination.place_for(self, source: Place, chosen: CategoryId?) -> Place {
  same_name = @by_name.get(unicode.name_key(source.category_name))
  @place(
    chosen
      else same_name
      else fail error.new(
        422,
        "choose a category of project {@project_id.value} for category {source.category_id.value}",
        code: "unmapped_category",
      )
  )
}
