#!/bin/sh
# Runs a meditation app's thirty days of welcome messages. It needs pretend on the PATH.
set -eu
demo=$(dirname "$0")
folder=$(mktemp -d)
export PRETEND_CLOCK="$folder/clock.sock"

pretend serve --start 2027-01-01 --stopped > /dev/null &
trap "kill $!; wait; rm -r '$folder'" EXIT

# They're announced first, so the clock waits for them however slowly they start.
pretend announce mailer
pretend announce signups
pretend run mailer "$demo/mailer.sh" &
pretend run signups "$demo/signups.sh" &

pretend send signups zoe
pretend step 2d --timeout 1m > /dev/null
pretend send signups ann
pretend step 2027-01-04 --timeout 1m > /dev/null
pretend status

pretend resume
pretend settle --timeout 1m > /dev/null
pretend status

pretend send signups quit
pretend send mailer quit
pretend settle --timeout 1m > /dev/null
