# For scripts that try the package as its users do. They run in the package's folder.
set -eu

package=$PWD
scratch=$(mktemp -d)
trap 'rm -rf "$scratch"' EXIT

# expect_release TITLE PROGRAM OUTPUT
# Releases the program in a new project that adds the package, and checks what it prints.
expect_release() (
  echo "Releasing $1"
  cd "$(mktemp -d "$scratch/XXXXXX")"
  stet new app tool > /dev/null
  cd app
  rm -rf src/* test/*
  stet add "$package" local/awaiting
  printf '%s\n' "$2" > src/main.stet
  stet check --fix
  stet release
  out/main > ../printed
  printf '%s\n' "$3" | diff - ../printed
)

# Prints README.md's first example under the given heading.
readme_example() {
  sed -n "/^## $1\$/,/^\`\`\`\$/p" README.md | sed -e '1,/^```stet$/d' -e '$d'
}

first_example=$(readme_example "Using it")
first_output="progress: 50%
answer: 5"

caller_output="5 queued
5 handed_back
5 timed_out
0 canceled
1 started
1 progressed
1 answered
2 started
2 progressed
2 failed
3 started
3 disconnected
4 handed_back
4 disconnected"
