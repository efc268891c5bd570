#!/bin/sh
# Runs the built program, $PROGRAM, in an empty folder.
set -e

echo "create table rooms (id int); insert into rooms values (7);" | "$PROGRAM" db > out
[ "$(echo "select * from rooms;" | "$PROGRAM" db)" = "(7)" ]
