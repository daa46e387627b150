#!/bin/sh
# Releases README.md's examples in a program that imports the package, and checks that each prints
# what README.md shows.

. test/helpers/importer.sh

# The arguments are a block's language, and which of README.md's blocks in that language to print.
readme_block() {
  awk -v fence="\`\`\`$1" -v wanted="$2" \
    '/^```/ { inside = $0 == fence && ++seen == wanted; next } inside' "$package/README.md"
}

for example in 1 2; do
  readme_block stet $example | release "README.md's example $example"
  expect_output "$(readme_block text $example)"
done
