#!/bin/sh
# Runs a meditation app's thirty days of welcome messages. It needs pretend on the PATH.
set -eu
demo=$(dirname "$0")
folder=$(mktemp -d)
export PRETEND_CLOCK="$folder/clock.sock"

pretend serve --start 2027-01-01 --stopped > /dev/null &
trap "kill $!; wait; rm -r '$folder'" EXIT

# If one of these or a coach crashes, the next step or settle says so, and ends this script.
pretend spawn mailer "$demo/mailer.sh"
pretend spawn signups "$demo/signups.sh"

pretend send signups zoe
pretend step 2d --timeout 1m > /dev/null
pretend send signups ann
pretend step 2027-01-04 --timeout 1m > /dev/null
pretend status

pretend resume
pretend settle --timeout 1m > /dev/null
pretend status

for name in signups mailer; do
  pretend send "$name" quit
  pretend wait "$name" --timeout 1m > /dev/null
done
