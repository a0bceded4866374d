#!/bin/sh
# The long sitting, with the most words and in every kind of window. It takes a few minutes.
exec sh "$(dirname "$0")/../test/long-sitting.sh" true
