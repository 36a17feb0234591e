const programs: List<Program> = [Program { name: "nap", actions: [:sleep(1h)] }]

fn task(step: Size, build: Build) -> Message {
  :task(1, Task { id: [1], kind: 0, step, build, authors: [build] })
}

fn Worker.sends(edit self) -> List<Message> { @tick(programs, 10m).map(sent => sent.message) }

test "a worker asks each router in turn" {
  var worker = Worker.new(3, 2)
  for router in [1, 0, 1] {
    expect worker.tick(programs, 10m)
      == [Envelope { to: :router(router), message: :poll(3, 0, 0, 10m) }]
  }
}

test "a worker runs one step at a time, and the one after the last action finishes" {
  var worker = Worker.new(3, 2)
  _ = worker.receive(task(1, 0), 10m)
  _ = worker.receive(task(0, 0), 10m)
  expect worker.sends()
    == [:done(StepResult { id: [1], step: 1, build: 0, action: :finish }), :poll(3, 0, 0, 10m)]
}

test "a worker finishes its step before it changes build, and then drops the old build's steps" {
  var worker = Worker.new(3, 2)
  _ = worker.receive(task(0, 0), 10m)
  _ = worker.receive(:assign(1, 5m), 10m)
  expect worker.sends() == [
    :done(StepResult { id: [1], step: 0, build: 0, action: :sleep(1h) }),
    :moved(3, 1),
    :moved(3, 1),
  ]
  _ = worker.receive(task(1, 0), 10m)
  expect worker.sends() == [:poll(3, 1, 1, 10m)]
}

test "an assignment that was overtaken is ignored" {
  var worker = Worker.new(3, 2)
  _ = worker.receive(:assign(2, 10m), 10m)
  expect worker.receive(:assign(1, 5m), 10m)
    == [Envelope { to: :registry, message: :alive(3, 10m) }]
  _ = worker.sends()
  expect worker.build == 2
}

test "a crash loses the step in hand" {
  var worker = Worker.new(3, 2)
  _ = worker.receive(task(0, 0), 10m)
  worker.crash()
  expect worker.sends() == [:poll(3, 0, 0, 10m)]
}
