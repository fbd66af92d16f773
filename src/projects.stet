// The projects that students want cloth for.
import server/store
import ./name { Name }
import ./rejection { Rejection }
import ./roster { Student }
import ./sewing { Piece }

const max_per_student = 20

// This tells a project from an earlier one that had the same name.
pub type ProjectId = Text

pub data Project { id: ProjectId, pieces: List<Piece> }

// The key is the student's name, and then the project's.
pub type Projects { pub readonly rows: store.Table<(Name, Name), Project> = store.Table() }

pub Projects is store.Tables

pub fn Projects.new() -> Projects { Projects {} }

pub spec fn Projects.count(self, student: Name) -> Int { @rows.count_in(:under(student)) }

pub fn Projects.subscribe(edit self, student: Student, name: Name, project: Project) {
  // It's refused only if this student has a project of that name, or has 20.
  claim succeeds
    == (not (old @rows).has((student.name, name)) and (old self).count(student.name) < 20)
  claim if fails {
    if (old @rows).has((student.name, name)) { fails :exists } else { fails :too_many_projects }
  }

  claim if succeeds {
    @rows.row((student.name, name)) == some(project)
  } else {
    identical(self, old self)
  }

  claim @rows.differs_only_at(old @rows, (student.name, name))

  if @rows.has((student.name, name)) { fail Rejection.exists }
  if @rows.count_under(student.name) >= max_per_student { fail Rejection.too_many_projects }
  @rows.insert((student.name, name), project)
}

pub fn Projects.unsubscribe(edit self, student: Student, name: Name) {
  claim succeeds == (old @rows).has((student.name, name))
  claim not @rows.has((student.name, name))
  claim @rows.differs_only_at(old @rows, (student.name, name))

  if not @rows.has((student.name, name)) { fail Rejection.no_project }
  @rows.remove((student.name, name))
}

// Returns each project with its name, in order of name.
pub fn Projects.owned_by(self, student: Student) -> List<(Name, Project)> {
  claim every name: Name {
    every project: Project {
      result.has((name, project)) == (@rows.row((student.name, name)) == some(project))
    }
  }

  claim result.strictly_sorted((a, b) => a.0 < b.0)

  rows = @rows.all().under(student.name).to_list()
  var owned = List<(Name, Project)>()
  for (key, project) in take rows { owned.push((key.1, project)) }
  owned
}
