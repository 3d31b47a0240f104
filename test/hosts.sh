#!/bin/sh
# Builds the package for Python, and calls it from there.
set -e

stet build --lib python pooling.stet -o dist/python
python3 -m zipfile -e dist/python/*.whl dist/site-packages
PYTHONPATH=dist/site-packages python3 -B -m unittest discover -s hosts/python
