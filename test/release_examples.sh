#!/bin/sh
# Releases README.md's examples in a program that imports the package, and checks what they print.

. test/helpers/importer.sh

readme_example() {
  awk -v wanted="$1" '/^```/ { inside = /stet/ && ++seen == wanted; next } inside' \
    "$package/README.md"
}

readme_example 1 | release "README.md's first example"
expect_output 'item(2)
between 1 and 2
-2 GAA--CA'

readme_example 2 | release "README.md's second example"
expect_output '2 AC-G'
