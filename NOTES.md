# Notes

## Open questions
- **How do rights with the same priority date share a shortage?** The spec doesn't say. Here they get the same fraction of their entitlements, as far as their canals allow, so that the order of a file doesn't dry up a farm. If the district ranks such rights by a filing number, this has to change.
- **What unit does the district use?** Here it's cubic feet per second (cfs), to two decimal places.
- **Do canals lose water?** Here they don't, since the spec says that a canal's flow equals the deliveries below it.

## Rules that must always hold
1. The district never hands out more than today's supply, and no canal carries more than its capacity.
2. No farm gets more than its entitlement.
3. A newer right gets water while an older one goes short only when a full canal blocks the older one.
4. The flow into each canal equals the deliveries below it.
5. A farm goes short only if the supply is used up or a canal on its way is full, and the reason that it's given is the true one.
6. A farmer who is told that more supply would help, or wouldn't, is told the truth. More supply never takes water from anyone.
7. Rights with the same date share a shortage in proportion to their entitlements.
