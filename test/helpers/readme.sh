# For scripts that try README.md's examples as a user would. It leaves them in a new project that
# has added the package.

package=$PWD
work=$(mktemp -d)
trap 'rm -rf "$work"' EXIT

# Takes one of README.md's headings and a language. Prints the first such fence after the heading.
fenced() {
  awk -v heading="## $1" -v start='```'"$2" '
    $0 == heading { is_below = 1 }
    is_in && $0 == "```" { exit }
    is_in { print }
    is_below && $0 == start { is_in = 1 }
    END { exit !is_in }
  ' "$package/README.md"
}

cd "$work"
fenced 'Getting started' sh > start.sh
eval "$(sed 's/PATH_TO_THIS_FOLDER/"$package"/' start.sh)"
