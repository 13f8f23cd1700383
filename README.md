# River Allocation Carryover

An HTTP service that turns a reservoir's levels into seasonal water allowances. So far, the
authority can open accounts for irrigators who have signed up.
