# What the scripts that try README.md share. It leaves them in a copy of the project, which is removed
# when they end.
project=$(cd "$(dirname "$0")/.." && pwd)
scratch=$(mktemp -d)
trap 'rm -rf "$scratch"' EXIT

mkdir "$scratch/library"
cd "$project"
cp -R README.md package.stet rite_calendar.stet example example_with_account src "$scratch/library"
cd "$scratch/library"

# Prints the code in this language from the README's section with this title.
readme_code() {
  sed -n "/^## $2\$/,/^## /p" "$project/README.md" | sed -n "/^\`\`\`$1\$/,/^\`\`\`\$/p" | grep -v '^```'
}
