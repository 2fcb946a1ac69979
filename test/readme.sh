#!/bin/sh
# Checks that README.md's programs print what README.md says they do, and that its built-in table
# builds as firmware. test/image_firmware.sh runs the firmware for images.
set -eu
. test/helpers/readme.sh

for heading in 'Getting started' 'Images'; do
  fenced "$heading" stet > src/main.stet
  stet run > printed
  fenced "$heading" text | diff - printed
done

fenced 'A built-in table in firmware' stet > src/machine.stet
stet build src/machine.stet --lib c --freestanding -o out
grep -q machine_prompt out/machine.h
