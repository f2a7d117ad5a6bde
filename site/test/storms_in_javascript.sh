#!/bin/sh
# The rules' tests run as native code, but a player's storms are made by JavaScript, whose numbers
# work differently. This checks that it makes the published storms too.
exec stet test --js src/rules/season.tests --only published
