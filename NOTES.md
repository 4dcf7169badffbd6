# Notes

## Rules that must always hold
1. Folding never changes what my formula means.
2. Parentheses stay wherever they're needed.
3. Parts are folded until the view fits, and my letters never shrink.
4. I can reach every piece of a formula. One key opens a part, another takes me back, and a line
   says where I am.
5. A shape search goes by structure, whatever the spacing or the variables' names.
6. No exercise of mine goes missing without my being told.
