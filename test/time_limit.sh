#!/bin/sh
# README.md's way to set a time limit has to be the one that the package tests and proves.
. test/common.sh

advice() { sed -n 's/^pub //; /^fn forward_with_limit/,/^}/p'; }

example time-limit | advice > "$folder/advice"
test -s "$folder/advice"
advice < proved.stet | diff "$folder/advice" -
