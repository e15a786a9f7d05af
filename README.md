# Name Variation Verdicts

A stateless UDP server that judges whether two written names could be the same.
