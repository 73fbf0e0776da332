#!/usr/bin/env python3
"""Takes a plan with 300 MB of junk letters through to publishing, in Chromium and by HTTP."""
from chromium import chromium
from junk_steps import NOTES, consult
from served import server

with chromium() as tab, server():
    consult(tab, lambda number: f"{number}{NOTES}")
