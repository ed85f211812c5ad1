// Scenes run the real server beside an empty database, on a simulated network and clock.
import server/db { Schema }
import server/test_db

pub const admin_settings: [Str] = ["ADMIN_NAME=admin", "ADMIN_PASSWORD=admin's password"]

pub fn with_server(scene: fn()) {
  test_db.run(main, database.Migrations.steps, settings: admin_settings, scene)
}
