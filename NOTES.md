# Notes

## Open questions
- The spec doesn't say how the removal tool's habits are described. They are options on the command
  line, and with none the tool is taken to be GNU `rm -r`.
- The spec says that a read-only file is judged by its parent. At a terminal, `rm` without `-f` asks
  about such a file first. The survey takes the answer to be yes.

## Rules that must always hold
1. The survey removes and changes nothing.
2. What it calls removed really goes, and what it calls remaining really stays. What it can't know,
   it calls uncertain.
3. A folder disappears only if everything inside it does.
4. A read-only file is judged by its parent's permissions, and never by its own.
5. Every seen entry is counted once, as removed, remaining or uncertain.
6. I'm warned of every file that loses its last name.
7. The mode changes that it suggests are ones I can make, and they do what it says.
