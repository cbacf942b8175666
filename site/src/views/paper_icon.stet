import icons { Icon }
import ../rules/papers { Paper }

table drawing(paper: Paper) -> icons.Drawing {
  :passport            => icons.book_user
  :visa                => icons.plane_landing
  :contract            => icons.signature
  :birth_certificate   => icons.baby
  :driving_license     => icons.car_front
  :translation         => icons.languages
  :photos              => icons.camera
  :guarantee           => icons.handshake
  :lodging_slip        => icons.bed_double
  :host_letter         => icons.mail
  :medical             => icons.stethoscope
  :bank_account        => icons.landmark
  :lease               => icons.key_round
  :payslip             => icons.banknote
  :address_certificate => icons.map_pin_house
  :tax_number          => icons.hash
  :insurance           => icons.heart_pulse
  :residence_card      => icons.id_card
  :file                => icons.folder_check
}

pub view PaperIcon(paper: Paper) {
  <span class="paper-icon"><Icon name={drawing(paper)}/></span>
}
