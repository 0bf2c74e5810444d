#!/bin/sh
# The same as test/importers.sh, with a rule of chance that might panic, and one for cells of text.
# That release takes minutes, so run this by hand, from the project's top.
exec sh test/importers.sh 'gamble(Tank { liters: 8 }, leak(_, _, 2)) * gamble("a".lower_ascii(), vote)'
