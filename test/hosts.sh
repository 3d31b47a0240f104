#!/bin/sh
# Builds the package for Python, and calls it from there.
set -e

# A wheel's name changes with its calls, so an earlier run's wheel would stay beside the new one.
rm -rf dist/python dist/site-packages
stet build --lib python pooling.stet -o dist/python
python3 -m zipfile -e dist/python/*.whl dist/site-packages
PYTHONPATH=dist/site-packages python3 -B -m unittest discover -s hosts/python
