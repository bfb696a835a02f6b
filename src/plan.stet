// All that the engineer decides, and so all that a save has to keep. The figures follow from it.
import ./budgets { Budgets, no_budgets }
import ./order { Order }

pub data Plan { order: Order, budgets: Budgets = no_budgets }

pub fn Plan.initial() -> Plan { Plan { order: Order.initial() } }
