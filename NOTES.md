# Notes

## Open questions about the spec
- **Are there transactions?** The spec speaks only of changes to pages. So each change touches one
  job and stands alone, and there's no undo.
- **Is a change that was never logged part of a page's "newest copy"?** No. It dies with its node,
  and nobody else has seen it. If a living node has the last logged version, that copy is the
  newest, and the page isn't rebuilt.
- **What becomes of a page after a gap?** The spec only says that recovery stops. The page stays out
  of service, since serving it would hide the loss and reuse version numbers.

## Rules that must always hold
1. A page never leaves a node, for another node or for the page file, before its changes are
   durably logged.
2. Recovery applies each page's changes in version order, exactly once, and stops at any gap.
3. A page whose newest copy survives on a living node is never rebuilt.
4. No logged change is lost, whichever nodes die and whenever the power fails.
5. Nobody is given an outdated or damaged page.
6. Pages that didn't lose their newest copy stay in service during recovery.
