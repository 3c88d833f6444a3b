#!/bin/sh
# An empty COMMANDER_RANK, as from a mistyped variable, stops the start before any data is saved.
COMMANDER_NAME=dewi COMMANDER_PASSWORD='a long password' COMMANDER_RANK= timeout 30 "$PROGRAM" 2> message
[ $? -eq 2 ] && grep -q COMMANDER_RANK message && [ ! -e data ]
