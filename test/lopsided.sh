#!/bin/sh
# A split whose portions don't add up to one is never counted. A Stet test can't expect a panic.
printed=$(stet run misuse/lopsided.stet)
[ $? -eq 101 ] && [ -z "$printed" ]
