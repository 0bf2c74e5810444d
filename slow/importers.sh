#!/bin/sh
# The same as test/importers.sh, with a rule of chance that might panic. That release takes over a
# minute, so run this by hand, from the project's top.
exec sh test/importers.sh 'gamble(Tank { liters: 8 }, leak(_, _, 2))'
