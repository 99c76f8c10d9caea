// What the real server needs around it in a test. A file of such tests says `with main`.
import keys { FakeKeys }
import server/scenarios

with scenarios

// The test database accepts any client, so its password is empty.
with Keys, KeyChecks = FakeKeys.with_keys([("DATABASE_URL", "".bytes)])
