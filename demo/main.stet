// Assembles a deployment's paths and addresses. A few settings are broken, to show the errors.
import placeholders

fn main() {
  settings: List<(Text, Text)> = [
    ("api_url", `https://${host}:${port}/v1`),
    ("host", `${env.STAGE}.example.com`),
    ("port", `${env.PORT:-443}`),
    ("log_file", `${env.LOG_DIR:-/var/log/${host}}/app.log`),
    ("prompt", placeholders.escape(`${USER} $`)),
    ("db_url", `postgres://${db_login}@${host}`),
    ("db_login", `app:${env.DB_PASSWORD:?copy it from the vault}`),
    ("cache_dir", `${data_dir}/cache`),
    ("data_dir", `${cache_dir}/..`),
  ]

  outside = Map<Text, Text>.of_pairs([("env.STAGE", "staging")])
  resolved = placeholders.resolve(settings, outside)
  for name in resolved.names {
    text = resolved.get(name) catch failure {
      Console.print("error: {failure}")
      continue
    }

    Console.print("{name} = {text}")
  }
}
