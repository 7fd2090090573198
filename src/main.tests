// The server's tests are in src/scenes/, by subject. Only this file can name `main`, so they start
// it from here.
import sql
import server/test_db

// Starts the server on a database that has had these `steps`, and then these `inserts`.
pub fn run_scene(steps: [db.Step], inserts: [Sql], scene: fn()) {
  test_db.run(main, steps, inserts: inserts, scene)
}
