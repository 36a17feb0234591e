// What the engineers have deployed and declared. The registry edits the catalog, and each router
// keeps the latest edition that has reached it.

// Builds are numbered from 0, in the order that they were deployed.
pub type Build = Size

// Says that `build` can continue work that `author` has done.
pub data Declaration { build: Build, author: Build }

// Whether it takes this declaration for `build` to continue the work of `authors`.
pub spec fn Declaration.is_needed(self, build: Build, authors: [Build]) -> Bool {
  @build == build and @author != build and authors.has(@author)
}

pub type Catalog {
  pub readonly edition: Int = 0,  // Every change but a removal makes a new edition.
  pub readonly current: Build = 0,  // the newest build, which gets the customers' new workflows
  pub readonly declared: Frozen<Set<Declaration>> = Frozen.of(Set()),  // shared between editions
  pub readonly closed: Set<Build> = Set(),  // No workflow may move to these.
  pub readonly reprieved: Set<Build> = Set(),  // closed, but taking requests that name them
  pub readonly removable: Set<Build> = Set(),
}
  claim every build in @closed { build < @current }
  claim every build in @removable { @closed.has(build) and not @reprieved.has(build) }

// Whether it differs from `other` only in what's removable.
pub spec fn Catalog.is_same_edition(self, other: Catalog) -> Bool {
  @edition == other.edition
    and @current == other.current
    and identical(@declared, other.declared)
    and identical(@closed, other.closed)
    and identical(@reprieved, other.reprieved)
}

pub fn Catalog.new() -> Catalog { Catalog {} }

// Whether `build` may run a step of a workflow whose earlier steps ran on `authors`.
pub fn Catalog.can_continue(self, build: Build, authors: [Build]) -> Bool {
  claim result == every author in authors {
    author == build or @declared.has(Declaration { build, author })
  }

  authors.all(author => author == build or @declared.has(Declaration { build, author }))
}

// Whether `build` is closed to requests as well as to moves. If so, it could be removable already.
pub fn Catalog.is_sealed(self, build: Build) -> Bool {
  @closed.has(build) and not @reprieved.has(build)
}

// Whether a customer's workflow may start on `build`.
pub fn Catalog.takes_requests(self, build: Build) -> Bool {
  claim result == (build <= @current and (not @closed.has(build) or @reprieved.has(build)))

  build <= @current and not @is_sealed(build)
}

// The build that a workflow now on `home` belongs on: the newest open one that can continue it.
pub fn Catalog.best_home(self, home: Build, authors: [Build]) -> Build {
  claim result == home
    or (home < result <= @current and not @closed.has(result) and @can_continue(result, authors))
  claim every newer in result + 1..=@current {
    @closed.has(newer) or not @can_continue(newer, authors)
  }

  var build = @current
  while build > home {
    if not @closed.has(build) and @can_continue(build, authors) { return build }
    build -= 1
  }

  home
}

// The newest build that a workflow on `home` could move to. Unlike best_home, this counts closed
// builds until they're removable, since a router may not have heard that they're closed.
pub fn Catalog.newest_heir(self, home: Build, authors: [Build]) -> Build? {
  claim if result is some(heir) {
    home < heir <= @current and not @removable.has(heir) and @can_continue(heir, authors)
  }

  claim every newer in (result else home) + 1..=@current {
    @removable.has(newer) or not @can_continue(newer, authors)
  }

  var build = @current
  while build > home {
    if not @removable.has(build) and @can_continue(build, authors) { return build }
    build -= 1
  }

  none
}

pub fn Catalog.deploy(edit self) {
  @current += 1
  @edition += 1
}

pub fn Catalog.declare(edit self, declaration: Declaration) {
  _ = @declared.edit_value(declared => declared.add(declaration))
  @edition += 1
}

pub fn Catalog.close(edit self, build: Build) {
  require build < @current

  @closed.add(build)
  @reprieved.swap_remove(build)
  @edition += 1
}

// Lets a closed build take requests, until it's closed again.
pub fn Catalog.reprieve(edit self, build: Build) {
  require not @removable.has(build)

  @reprieved.add(build)
  @edition += 1
}

// No router has to hear of this at once, since each has the build as sealed. So it can wait for the
// next edition, and takes no census of its own.
pub fn Catalog.remove(edit self, build: Build) {
  require @is_sealed(build)

  @removable.add(build)
}

// Makes a new edition with the same contents.
pub fn Catalog.reissue(edit self) { @edition += 1 }
