import system { FakeLog, FakeStdout }

test "the demo prints each setting's text or its error" {
  var stdout = FakeStdout.new()
  code = with Console = edit stdout, Log = FakeLog.new() { main() }
  expect code == 0
  expect stdout.out.utf8_lossy().lines() == [
    "api_url = https://staging.example.com:443/v1",
    "error: cache_dir -> data_dir -> cache_dir: circular reference",
    "error: data_dir -> cache_dir -> data_dir: circular reference",
    "error: db_login -> env.DB_PASSWORD: required: copy it from the vault",
    "error: db_url -> db_login -> env.DB_PASSWORD: required: copy it from the vault",
    "host = staging.example.com",
    "log_file = /var/log/staging.example.com/app.log",
    "port = 443",
    `prompt = ${USER} $`,
  ]
}
