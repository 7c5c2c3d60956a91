# Each line has a name and then its owner.
müller                Müller GmbH
mueller               Anna Mueller
straße                City of Bonn
strasse               City of Bonn
flussschifffahrt      Rhein AG
größenmaßstäbe        Institut Maß
süßwarengroßhändler   Zucker KG
søren                 Søren Holm
sören                 Sören Brandt
